.inspector { background: color-mix(in oklab, var(--primary) 6%, var(--card)); outline: none }

header { display: flex; align-items: center; gap: 0.25rem }
h2 { display: flex; flex: 1; align-items: center; gap: 0.45rem }

.hint { display: flex; align-items: center; gap: 0.7rem; margin: 0; line-height: 1.4 }
.hint :global(svg) { flex: none; color: var(--primary-text) }
