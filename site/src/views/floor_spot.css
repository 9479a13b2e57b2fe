.joint { fill: var(--card); stroke: var(--floor-ink); stroke-width: 6 }
.push { fill: var(--floor-ink) }
.push-arrow { fill: var(--floor) }

.mat { fill: var(--gold); fill-opacity: 0.4; stroke: var(--gold); stroke-width: 4 }
.block { fill: #fffaf0; stroke: #3d2c1c; stroke-width: 3 }
.stray .mat { fill: none; stroke: var(--alarm); stroke-dasharray: 10 8 }

.caption {
  font-size: 30px;
  font-weight: 650;
  text-anchor: middle;
  dominant-baseline: central;
  fill: var(--floor-ink);
  stroke: var(--floor);
  stroke-width: 8;
  stroke-linejoin: round;
  paint-order: stroke;
}

.stray .caption { fill: var(--alarm) }
