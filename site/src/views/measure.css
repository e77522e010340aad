.fields {
  display: grid;
  grid-template-columns: repeat(auto-fill, minmax(var(--field-width, 6.5rem), 1fr));
  align-items: end;
  gap: 0.5rem;
}

.fields > :global(label) { gap: 0.15rem; min-width: 0; margin: 0 }
.fields > :global(label > span:first-child) { color: var(--muted-foreground); font-size: 0.8rem; font-weight: 400 }
input { width: 100%; min-width: 0 }
.name { grid-column: span 2 }
