.lane { display: grid; grid-template-columns: var(--names) minmax(0, 1fr); align-items: center; height: 27px; margin: 0 }

.name { display: flex; align-items: center; gap: 6px; font-size: 0.85rem; font-variant-numeric: tabular-nums }
.selected { border-radius: 6px; background: color-mix(in oklab, var(--tone) 12%, transparent) }

.track { position: relative; height: 100%; overflow: hidden; border-bottom: 1px solid var(--muted); touch-action: pan-y; user-select: none; -webkit-user-select: none }

.clip {
  position: absolute;
  inset-block: 3px;
  min-width: 3px;
  cursor: ew-resize;
  overflow: hidden;
  border-radius: 5px;
  background: repeating-linear-gradient(90deg, transparent 0 6px, #fff2 6px 7px) var(--tone);
}

.detour {
  container-type: inline-size;
  position: absolute;
  inset: 0 0 0 auto;
  overflow: hidden;
  background: repeating-linear-gradient(120deg, #0003 0 5px, #0005 5px 10px);
  color: white;
  font-size: 0.75rem;
  font-weight: 650;
  line-height: 20px;
  text-align: center;
}

/* A number that's cut short would read as another number. */
@container (width < 56px) {
  .added { visibility: hidden }
}

.proposal {
  position: absolute;
  inset-block: 3px;
  padding-right: 6px;
  border: 1.5px dashed var(--tone);
  border-left: 0;
  border-radius: 0 5px 5px 0;
  background: color-mix(in oklab, var(--tone) 10%, transparent);
  font-size: 0.75rem;
  font-weight: 650;
  line-height: 18px;
  text-align: right;
  pointer-events: none;
}

.second-front { position: absolute; inset: auto 0 0 auto; height: 5px; background: #ffd84d }
.stray .clip { border: 1.5px dashed var(--alarm); background: none }

.after { position: absolute; inset-block: 0; display: flex; align-items: center; gap: 6px; padding-left: 16px; pointer-events: none }
/* The handle is wider than its grip, so that a finger can find it. */
.handle { position: absolute; inset: 0 auto 0 -17px; width: 28px; border-radius: 6px; outline-offset: -2px; cursor: ew-resize; pointer-events: auto }
.handle::before { content: ""; position: absolute; inset: 7px auto 7px 8px; width: 5px; border-inline: 1.5px solid white }
.stray .handle::before { border-color: var(--alarm) }
.handle.fixed { cursor: not-allowed }
.handle.fixed::before { content: none }

.ending, .lacking { display: flex; padding-inline: 2px; border-radius: 4px; background: color-mix(in oklab, var(--card) 80%, transparent); line-height: 16px; align-items: center; gap: 3px; font-size: 0.78rem; font-weight: 600; white-space: nowrap }
:is(.ending, .lacking) :global(svg) { width: 13px; height: 13px }
.tower :global(svg) { fill: var(--gold) }
.quiet { color: var(--muted-foreground); font-weight: 400 }
.stray .ending, .lacking, .cramped .name { color: var(--alarm) }
.cramped .clip { outline: 2px solid var(--alarm); outline-offset: 1px }

@media (max-width: 700px) {
  .quiet, .proposal, .lacking { font-size: 0 }
  .after { padding-left: 6px }
}

@media (pointer: coarse) {
  .lane { height: 36px }
  .detour { line-height: 29px }
  .proposal { line-height: 27px }
}
