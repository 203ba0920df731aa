.torso { transition: rotate 0.9s cubic-bezier(0.4, 0, 0.3, 1.5) }
.livery { fill: currentColor }
.linen { fill: #fffaf0 }
.leather { fill: #3a3238 }
.gilt { fill: var(--gilt) }
.features { fill: none; stroke-width: 1.1 }
