.totals { display: flex; flex-wrap: wrap; justify-content: space-between; gap: 0.5rem 1rem; margin: 0 }
.totals dt { color: var(--muted-foreground); font-size: 0.8rem }
.totals dd { margin: 0; font-size: 1.15rem; font-weight: 650; font-variant-numeric: tabular-nums }

.sound { display: flex; align-items: center; gap: 0.45rem; color: var(--primary-text) }

/* Each button keeps its own place, so that one press too many on the second can't start the search. */
.cures { display: grid; grid-template-columns: 4fr 3fr; gap: 0.5rem }
.cures > :global(button) { height: auto; padding-block: 0.35rem; white-space: normal }

.findings { display: grid; gap: 0.75rem; margin: 0; padding: 0; list-style: none }
.findings li { display: flex; gap: 0.6rem; margin: 0; break-inside: avoid; overflow-wrap: anywhere }
.findings p { margin: 0.15rem 0 0; font-size: 0.85rem; line-height: 1.4 }
.remedy { color: var(--muted-foreground) }

.number-badge {
  display: grid;
  flex: none;
  place-items: center;
  width: 1.4rem;
  height: 1.4rem;
  border-radius: 50%;
  color: #fff;
  font-size: 0.8rem;
  font-weight: 700;
  print-color-adjust: exact;
}

.finding-puddle .number-badge, .swatch.wet { background: var(--puddle) }
.finding-steep .number-badge { background: var(--steep) }
.finding-step .number-badge { background: var(--step) }
.finding-thin .number-badge { background: var(--thin) }

.swatch {
  display: inline-block;
  width: 0.7rem;
  height: 0.7rem;
  margin-inline-end: 0.5rem;
  border-radius: 50%;
  print-color-adjust: exact;
}
