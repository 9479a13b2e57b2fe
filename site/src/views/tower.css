.mat { fill: var(--gold); fill-opacity: 0.35; stroke: var(--gold); stroke-width: 4 }
.shock { fill: none; stroke: var(--gold); stroke-width: 12 }
.pennant { fill: #cf4430; stroke: var(--floor-ink); stroke-width: 3; stroke-linejoin: round }
.block { stroke: #3d2c1c; stroke-width: 2.5 }
.story-0 { fill: #fffaf0 }
.story-1 { fill: #ffd84d }
.story-2 { fill: #f08a5d }
.confetti rect { fill: var(--tone) }
