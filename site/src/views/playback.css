.controls { display: flex; align-items: center; gap: 1rem }
.controls button { min-width: 6rem }
.controls input { flex: 1; min-width: 0 }
.time { font-size: 1.25rem }
.scene { --gap: 0.5rem }
.idle { background: var(--idle) }
.again { background: var(--loss) }
.legend :global(.star) { display: inline; width: 1em; height: 1em; margin-inline-end: 0.375em; vertical-align: -0.125em; fill: currentColor }
