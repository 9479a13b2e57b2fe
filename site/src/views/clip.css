.lane { display: grid; grid-template-columns: var(--names) minmax(0, 1fr); align-items: center; height: 27px; margin: 0 }

.name { display: flex; align-items: center; gap: 6px; font-size: 0.85rem; font-variant-numeric: tabular-nums }
.name b { min-width: 21px; padding-inline: 3px; border-radius: 5px; background: var(--tone); color: white; line-height: 21px; text-align: center }

.track { position: relative; height: 100%; overflow: hidden; border-bottom: 1px solid var(--muted) }

.clip {
  position: absolute;
  inset-block: 3px;
  min-width: 3px;
  overflow: hidden;
  border-radius: 5px;
  background: repeating-linear-gradient(90deg, transparent 0 6px, #fff2 6px 7px) var(--tone);
}

.detour {
  position: absolute;
  inset: 0 0 0 auto;
  overflow: hidden;
  background: repeating-linear-gradient(120deg, #0003 0 5px, #0005 5px 10px);
  color: white;
  font-size: 0.75rem;
  font-weight: 650;
  line-height: 20px;
  text-align: center;
}

.second-front { position: absolute; inset: auto 0 0 auto; height: 5px; background: #ffd84d }
.stray .clip { border: 1.5px dashed var(--alarm); background: none }

.after { position: absolute; inset-block: 0; display: flex; align-items: center; gap: 6px; padding-left: 16px; pointer-events: none }
.ending { display: flex; align-items: center; gap: 3px; font-size: 0.78rem; font-weight: 600; white-space: nowrap }
.ending :global(svg) { width: 13px; height: 13px }
.tower :global(svg) { fill: var(--gold) }
.quiet { color: var(--muted-foreground); font-weight: 400 }
.stray .ending { color: var(--alarm) }
