.transport { display: flex; flex-wrap: wrap; align-items: center; gap: 8px }

.play {
  min-width: 6.6rem;
  border-color: transparent;
  background: var(--foreground);
  color: var(--background);
  font-weight: 650;
}

.readout { display: flex; align-items: baseline; gap: 8px; margin: 0 0 0 6px; font-variant-numeric: tabular-nums; white-space: nowrap }
.clock { font-size: 1.1rem }
.down { color: var(--muted-foreground); font-size: 0.85rem }
