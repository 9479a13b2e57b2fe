.glow { fill: none; stroke: var(--card); stroke-opacity: 0.8; stroke-linecap: round; stroke-linejoin: round }
.proposed { fill: none; stroke: var(--tone); stroke-width: 6; stroke-dasharray: 1 13; stroke-linecap: round; opacity: 0.7 }
.shadow { fill: #2b1a08; opacity: 0.25 }
.standing { fill: var(--tone); stroke: color-mix(in oklab, var(--tone), black 35%); stroke-width: 1.2; stroke-linejoin: round }
.fallen { fill: color-mix(in oklab, var(--tone) 32%, var(--floor)); stroke: color-mix(in oklab, var(--tone) 70%, var(--floor)); stroke-width: 1.6 }
.front { fill: #fff3b0; fill-opacity: 0.45; stroke: var(--tone); stroke-width: 5 }
.clash { fill: #ffd84d; stroke: var(--tone); stroke-width: 4; stroke-linejoin: round }
.stray .standing { fill: var(--floor); stroke: var(--floor-ink); stroke-width: 1.8 }
.stray .shadow { display: none }

.tag rect { fill: var(--card); stroke: var(--tone); stroke-width: 3 }
.tag text { font-size: 29px; text-anchor: middle; dominant-baseline: central; fill: var(--foreground) }
.tag .name { font-weight: 800 }
.tag.stray rect { stroke: var(--alarm); stroke-dasharray: 8 6 }
.tag.stray text { fill: var(--alarm) }

@media screen and (max-width: 700px) {
  .tag > * { transform: scale(1.5) }
}
