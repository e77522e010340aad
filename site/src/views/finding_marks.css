.marks { pointer-events: none }
.tag rect { stroke: #fff; stroke-width: calc(var(--unit) * 0.15) }
.tag text { fill: #fff; font-weight: 650 }
.tag-puddle rect { fill: var(--puddle) }
.tag-steep rect { fill: var(--steep) }
.tag-step rect { fill: var(--step) }
.tag-thin rect { fill: var(--thin) }

.lip { stroke: var(--step); stroke-width: calc(var(--unit) * 0.8) }
.span { stroke: #7d1505; stroke-width: calc(var(--unit) * 0.3) }
.span-end { fill: #7d1505; stroke: #fff; stroke-width: calc(var(--unit) * 0.15) }
