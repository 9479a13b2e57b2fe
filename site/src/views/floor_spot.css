.joint { fill: var(--card); stroke: var(--floor-ink); stroke-width: 6 }
.push { fill: var(--floor-ink) }
.push-arrow { fill: var(--floor) }

.fell .joint { fill: var(--floor-ink) }
.stray :global(.mat) { fill: none; stroke: var(--alarm); stroke-dasharray: 10 8 }

.caption {
  font-size: 30px;
  font-weight: 650;
  text-anchor: middle;
  dominant-baseline: central;
  fill: var(--floor-ink);
  stroke: var(--floor);
  stroke-width: 8;
  stroke-linejoin: round;
  paint-order: stroke;
}

.stray .caption { fill: var(--alarm) }

@media screen and (max-width: 700px) {
  .caption { font-size: 38px }
}
