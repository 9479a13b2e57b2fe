svg {
  display: block;
  width: 100%;
  user-select: none;
  -webkit-user-select: none;
}

.ground { fill: var(--floor) }
.tile { fill: var(--floor-tile) }
.scale { font-size: 26px; text-anchor: end; fill: var(--floor-ink); opacity: 0.65 }
