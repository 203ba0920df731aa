.trees { fill: var(--foliage, #b9cf9c); stroke: none; transition: fill 1s }
.pavement { fill: var(--ground, #d8c8a4); stroke: none; transition: fill 1s }
.window { fill: #ffe9a8; stroke-width: 1.1 }
.livery { fill: currentColor }
.gilt { fill: var(--gilt) }
.stone { fill: #f6f1e6 }
.slate { fill: #76808f }
.tiles { fill: #b4593a }
.plank { fill: #b98d5a }
