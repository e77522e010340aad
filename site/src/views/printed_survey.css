p { margin: 0; color: var(--muted-foreground); font-size: 0.9rem }

.part { max-width: calc(var(--columns) * 4.5rem + 6.5rem); margin-top: 0.75rem; break-inside: avoid }
.part :global(table) { min-width: calc(var(--columns) * 3.25rem + 5.5rem) !important }
.part :global(:is(th, td)) { padding-inline: 0.15rem }
.part :global(col) { width: auto !important }
.part :global(col:first-child) { width: 5.5rem !important }
