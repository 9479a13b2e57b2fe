.timed { display: grid; grid-template-columns: minmax(0, 1fr) auto; align-items: end; gap: 4px }
.muted { font-size: 0.82rem }
