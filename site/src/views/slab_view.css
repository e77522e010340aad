.slab-view {
  display: grid;
  grid-template-columns: minmax(0, 1fr);
  grid-auto-rows: max-content;
  gap: 0.75rem;
  padding: 0.9rem 1rem;
  overflow-y: auto;
}

p { max-width: none; margin: 0; font-size: 0.85rem }
