.caution { display: grid; grid-template-columns: auto 1fr; gap: 8px; padding: 8px 10px; border-radius: 8px; background: var(--muted); font-size: 0.85rem }
.caution :global(svg) { margin-top: 3px }
.stray { background: color-mix(in oklab, var(--alarm) 10%, transparent); color: var(--alarm) }
