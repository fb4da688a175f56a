.line-changes { --gap: 0.625rem; --plot-height: 3.5rem }
.line-changes > :global(.time-axis) { margin-top: -0.625rem }
.caption { margin-bottom: 0.375rem; font-size: 0.875rem; color: var(--muted-foreground) }
.caption b { color: var(--line) }
.unmoved { fill: light-dark(#dcd6ca, #45413a); background: light-dark(#dcd6ca, #45413a) }
.moved { stroke: var(--line); background: var(--all-lines) }
