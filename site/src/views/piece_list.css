.piece-list { display: grid; grid-template-columns: minmax(0, 1fr); gap: 10px; padding: 14px 16px }
h2 { margin: 0; font-size: 1.05rem; font-weight: 750 }
.piece-list :global(:is(th, td)) { background: var(--card) }
.stray { color: var(--alarm) }
.sum { margin: 0 }
