.toolbar {
  display: flex;
  align-items: center;
  gap: 0.4rem;
  padding: 0.6rem 1rem;
  overflow-x: auto;
}

.toolbar > * { flex: none }
.muted { margin-inline-end: 0.2rem; font-size: 0.85rem }
.far { display: flex; gap: 0.4rem; margin-inline-start: auto }
.far :global([aria-pressed="true"]) { background: var(--primary); color: var(--primary-foreground) }
