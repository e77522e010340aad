.desk { display: grid; grid-template-columns: minmax(0, 56rem); justify-content: center; gap: 1rem; padding: 1rem }
.controls { display: flex; flex-wrap: wrap; align-items: end; gap: 0.75rem 1rem; --field-width: 7rem }
.controls > :global(div) { flex: 1 1 20rem }

.sheet {
  display: grid;
  grid-template-columns: minmax(0, 1fr);
  gap: 1.5rem;
  padding: clamp(1rem, 4vw, 2.5rem);
  border: 1px solid var(--border);
  border-radius: var(--radius);
  background: var(--card);
}

.sheet :global(h2) { margin: 0 0 0.5rem; font-size: 1.15rem; break-after: avoid }
header h2:first-child { font-size: 1.6rem; overflow-wrap: anywhere }
p { margin: 0; color: var(--muted-foreground); font-size: 0.9rem }

.plan { width: 100%; max-height: 40rem }
.spot path { stroke: #16302f; stroke-width: 0.1 }
.spot text { fill: #16302f }

.quantities, .fixed { break-inside: avoid }

.walls {
  display: grid;
  grid-template-columns: repeat(auto-fill, minmax(min(19rem, 100%), 1fr));
  gap: 1.75rem 2.25rem;
  margin-top: 1.25rem;
}

@media print {
  .controls { display: none }
  .desk, .sheet { display: block; padding: 0 0.375rem; border: 0 }
  .sheet > :global(*) { margin-bottom: 1.25rem }
}
