.bar {
  display: flex;
  flex-wrap: wrap;
  align-items: center;
  gap: 0.25rem 1.5rem;
  padding: 0.5rem 1rem;
  border-bottom: 1px solid var(--border);
  background: var(--card);
}

h1 { display: flex; align-items: center; gap: 0.5rem; margin: 0; font-size: 1.05rem }
h1 :global(svg) { color: var(--primary-text) }
.actions { display: flex; align-items: center; gap: 0.25rem; margin-inline-start: auto }
.screens { border: 0; box-shadow: none }
.screen { margin: 0; padding: 0 }

/* A press may raise dozens of drains, and its message names them all. */
.messages :global([data-kind]) { align-items: start; max-height: 50dvh; overflow-y: auto }

.stage { display: flex; flex-direction: column; min-width: 0; min-height: 0 }
.picture { position: relative; overflow: hidden; height: min(92vw, 70dvh) }

.panel { border-top: 1px solid var(--border); background: var(--card); font-size: 0.9rem }
.panel > :global(section) { display: grid; gap: 0.6rem; padding: 0.9rem 1rem; border-bottom: 1px solid var(--border) }
.panel :global(h2) { margin: 0; font-size: 0.95rem }

/* With room for it, the picture stays put beside a panel that scrolls. */
@media screen and (min-width: 60rem) {
  .app { display: flex; flex-direction: column; height: 100dvh }
  main { flex: 1; min-height: 0; overflow-y: auto }
  .screen, .workspace { height: 100% }
  .workspace { display: grid; grid-template: minmax(0, 1fr) / minmax(0, 1fr) 23rem }
  .panel { overflow-y: auto; border-top: 0; border-inline-start: 1px solid var(--border) }
  .picture { flex: 1; height: auto; min-height: 0 }
}

@media print {
  .bar { display: none }
}
