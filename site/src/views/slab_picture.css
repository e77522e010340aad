figure { display: grid; justify-items: center; margin: 0 }
svg { width: 100%; max-height: max(26rem, 100dvh - 36rem) }
figcaption { color: var(--muted-foreground); font-size: 0.8rem; text-align: center }

.band-edge { fill: none; stroke: #16302f; stroke-opacity: 0.3; stroke-width: calc(var(--unit) * 0.07) }
.cut { fill: var(--thin); opacity: 0.5 }
.places { stroke: #16302f; stroke-opacity: 0.6; stroke-linecap: round; stroke-width: calc(var(--unit) * 0.4) }
.peak { fill: #16302f; stroke: #fff; stroke-width: 0.35; font-weight: 650; paint-order: stroke }
