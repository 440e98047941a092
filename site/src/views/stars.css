.stars { display: inline-flex; gap: 0.1em; color: rgb(170 205 255 / 0.35) }
.stars span { display: flex }
.stars :global(svg) { width: 1em; height: 1em }
.earned { color: var(--duck) }
.earned :global(svg) { fill: currentColor }
