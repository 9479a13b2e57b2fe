.floor { display: grid; grid-template-columns: 64px minmax(0, 1fr); gap: 8px }
.frame { overflow: hidden }
.hint { margin: 0; padding: 6px 14px; color: var(--muted-foreground); font-size: 0.82rem }

svg { display: block; width: 100%; cursor: crosshair; touch-action: none; user-select: none; -webkit-user-select: none }
.tool-move, .tool-erase { cursor: default }
.tool-move.on-something { cursor: grab }
.tool-erase.on-something { cursor: pointer }

.crossing { fill: none; stroke: var(--alarm); stroke-width: 5 }
.aim { fill: none; stroke: var(--floor-ink); stroke-width: 4; stroke-dasharray: 9 7 }
.tool-erase .aim { stroke: var(--alarm) }
.invitation { font-size: 64px; font-weight: 650; text-anchor: middle; fill: var(--floor-ink); opacity: 0.55 }

.ground { fill: var(--floor) }
.tile { fill: var(--floor-tile) }
.scale { font-size: 26px; text-anchor: end; fill: var(--floor-ink); opacity: 0.65 }
