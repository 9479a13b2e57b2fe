.piece-list { display: grid; grid-template-columns: minmax(0, 1fr); gap: 10px; padding: 14px 16px }
h2 { margin: 0; font-size: 1.05rem; font-weight: 750 }
.piece-list :global(:is(th, td)) { background: var(--card) }
.stray { color: var(--alarm) }
.sum { margin: 0 }

/* A grid leaves no room for the header that's repeated on each sheet, so the list would overrun it. */
@media print {
  .piece-list { display: block }
  .sum { margin-block: 6px }

  /* A sheet is narrower than the screen, so the figures take only the width that they need. */
  .piece-list :global(:is(col, th, td)) { width: auto !important }
}
