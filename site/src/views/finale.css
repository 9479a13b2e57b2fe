.together { border-color: var(--good); background: color-mix(in oklab, var(--good) 9%, var(--card)) }
.together h2 { color: var(--good) }

ul { display: grid; gap: 4px; margin: 0; padding: 0; list-style: none }
ul:empty, .advice:empty { display: none }
li { display: flex; align-items: center; gap: 8px; margin: 0; font-variant-numeric: tabular-nums }
li span { margin-inline-end: auto }
li :global(svg) { fill: var(--gold) }
small { color: var(--muted-foreground) }
.stray, .trouble { color: var(--alarm) }
.stray :global(svg) { fill: none }

.advice { display: grid; gap: 8px; padding-top: 10px; border-top: 1px solid var(--border) }
.stale { opacity: 0.4 }
.changes { display: flex; flex-wrap: wrap; gap: 6px 14px; font-weight: 600 }

/* The printout has the headline and the warnings. */
@media print {
  ul, .muted, .advice { display: none }
}
