.short h2 { color: var(--alarm) }
.short .gauge { outline: 2px solid var(--alarm); outline-offset: 1px }

.gauge { display: flex; height: 12px; overflow: hidden; border-radius: 6px; background: var(--muted) }
.part-lines { background: #8a6a45 }
.part-detours { background: #cf4430 }
.part-spots { background: var(--foreground) }
.part-towers { background: var(--gold) }

ul { display: grid; grid-template-columns: 1.2fr 1fr; grid-auto-flow: row; gap: 2px 18px; margin: 0; padding: 0; list-style: none; font-size: 0.85rem }
li { display: flex; align-items: center; gap: 6px; margin: 0; font-variant-numeric: tabular-nums }
li span { margin-inline-end: auto }
i { width: 9px; height: 9px; border-radius: 3px }
.total { grid-column: 1 / -1; margin-top: 2px; padding-top: 3px; border-top: 1px solid var(--border); font-weight: 700 }

@media print {
  .gauge, ul, .fields { display: none }
}
