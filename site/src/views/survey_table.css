.tools { display: flex; flex-wrap: wrap; gap: 0.5rem 1rem }
form { display: flex; gap: 0.35rem; margin: 0 }
form .input { width: 8.5rem }
form input { width: 100%; min-width: 0 }
textarea { min-height: 7rem; max-height: 40dvh; font-family: ui-monospace, monospace }
.alert { overflow-wrap: anywhere }

/* Unlike the page's other tables, this one scrolls sideways when it has many columns. */
.readings > :global(*) { max-height: 24rem }
.readings :global(table) { min-width: calc(var(--columns) * 4.25rem + 4.75rem) !important }
.readings :global(:is(th, td)) { padding: 0.1rem 0.15rem }
.readings :global(col) { width: auto !important }
.readings :global(col:first-child) { width: 4.75rem !important }
th { text-align: center }

.heading { display: flex; align-items: center; justify-content: end; font-weight: 600 }
.heading button { color: var(--muted-foreground) }
.reading-field { width: 100%; min-width: 0; min-height: 0; height: 1.9rem; padding-inline: 0.4rem; text-align: end }
