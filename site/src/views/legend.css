.legend {
  display: flex;
  flex-wrap: wrap;
  justify-content: center;
  gap: 0.2rem 1.1rem;
  margin: 0;
  padding: 0.4rem 1rem 0.6rem;
  color: var(--muted-foreground);
  font-size: 0.8rem;
  list-style: none;
}

li { display: flex; align-items: center; gap: 0.4rem; margin: 0 }

.key { width: 1.3rem; height: 0.8rem; border-radius: 2px; print-color-adjust: exact }
.ridge { background: linear-gradient(var(--ridge) 0 0) center / 100% 3px no-repeat #e4efe8 }
.contour { background: linear-gradient(#7d9895 0 0) center / 100% 1px no-repeat #e4efe8 }
.wet { background: #76b7f1; border: 1.5px solid var(--puddle) }

.hatched {
  background: repeating-linear-gradient(-45deg, var(--steep) 0 2px, #ffd3c4 2px 5px);
  border: 1.5px solid var(--steep);
}

.dotted {
  background: radial-gradient(var(--thin) 1.2px, #eadcf8 1.6px) 0 0 / 5px 5px;
  border: 1.5px solid var(--thin);
}

.readout { max-width: none; margin: 0; padding-inline: 1rem; font-size: 0.85rem; font-variant-numeric: tabular-nums; text-align: center }
