.plot, .time-axis { position: relative; margin-inline-start: 1.75rem; font-size: 0.75rem; color: var(--muted-foreground) }
.plot { height: var(--plot-height, 3rem); border-bottom: 1px solid var(--input) }
svg { position: absolute; inset: 0; width: 100%; height: 100%; overflow: visible; touch-action: pan-y; cursor: crosshair }
svg :global(polyline) { fill: none; stroke-width: 1.5px; stroke-linejoin: round; vector-effect: non-scaling-stroke }

.level { position: absolute; inset-inline: 0; border-top: 1px solid var(--border) }
.level span { position: absolute; right: calc(100% + 0.375rem); translate: 0 -50%; line-height: 1 }
.mark { position: absolute; translate: -50% 50%; font-size: 1.125rem; font-weight: 700; line-height: 1; color: var(--loss); pointer-events: none }
.cursor { position: absolute; inset-block: 0; border-left: 1px solid var(--foreground); pointer-events: none }

.time-axis { height: 1.25rem }
.time-axis span { position: absolute; top: 0.125rem; translate: -50% 0 }
