.floor { display: grid; grid-template-columns: 74px minmax(0, 1fr); gap: 8px }
.frame { position: relative; display: grid; grid-template-rows: auto 1fr; overflow: hidden }

/* The floor's corners are square, so that furniture can be dragged out from them. */
.floor .frame { border-start-start-radius: 0; border-start-end-radius: 0 }

/* The zoom buttons sit beside the hint, so that they never cover a line. */
.frame :global(.zoomable) { position: static }
.frame :global(.zoomable-buttons) { inset: auto 6px 3px auto; gap: 0 }
.frame :global(.zoomable-buttons button) { width: 30px; min-width: 0; height: 28px; min-height: 0; background: none; box-shadow: none }

.hint { align-self: center; margin: 0; padding: 7px 104px 7px 14px; color: var(--muted-foreground); font-size: 0.82rem }

svg { display: block; width: 100%; cursor: crosshair; touch-action: none; user-select: none; -webkit-user-select: none }
.tool-move, .tool-erase { cursor: default }
.tool-move.on-something { cursor: grab }
.tool-erase.on-something { cursor: pointer }

.furniture { fill: color-mix(in oklab, var(--floor-ink) 30%, var(--floor)); stroke: color-mix(in oklab, var(--floor-ink) 65%, var(--floor)); stroke-width: 4 }

@media screen {
  .aimed { stroke: var(--floor-ink); stroke-width: 6; stroke-dasharray: 14 9 }
  .tool-erase .aimed { stroke: var(--alarm) }
}

.crossing { fill: none; stroke: var(--alarm); stroke-width: 5 }
.obstruction { fill: none; stroke: var(--alarm); stroke-linecap: round; opacity: 0.6 }
.squeeze { fill: none; stroke-linecap: round; stroke-linejoin: round }
.stripe { fill: var(--alarm); opacity: 0.7 }
.aim { fill: none; stroke: var(--floor-ink); stroke-width: 4; stroke-dasharray: 9 7 }
.tool-erase .aim { stroke: var(--alarm) }
.ring { fill: none; stroke: var(--ring); stroke-width: 14 }
.invitation { font-size: 64px; font-weight: 650; text-anchor: middle; fill: var(--floor-ink); opacity: 0.55 }

.ground { fill: var(--floor) }
.tile { fill: var(--floor-tile) }
.scale { font-size: 26px; text-anchor: middle; dominant-baseline: central; fill: var(--floor-ink); opacity: 0.65 }

@media (max-width: 700px) {
  .floor { grid-template-columns: minmax(0, 1fr) }
  .hint { min-height: 4.4em }
}

/* The printout is to build from, so it has the whole floor, wherever the screen is zoomed in. */
@media print {
  .frame :global(.zoomable-picture) { scale: none !important; translate: none !important; transition: none }
}
