.line-card { display: grid; grid-row: span 5; grid-template-rows: subgrid; gap: 0.875rem; border-top: 3px solid var(--line) }
.line-card > div { position: relative }
header { display: flex; justify-content: space-between; align-items: start; gap: 0.5rem }
h3 small { display: block }
.total { text-align: end; font-size: 0.8125rem; color: var(--muted-foreground) }
.total strong { display: block; font-size: 1.125rem; color: var(--foreground) }

.flows { --plot-height: 13rem }
.gap { fill: var(--line); opacity: 0.35 }
.arrived { stroke: var(--line) }
.departed { stroke: var(--foreground) }
.reading { position: absolute; top: 0.375rem; left: 2.125rem; display: grid; padding: 0.25rem 0.5rem; border: 1px solid var(--border); border-radius: var(--radius); background: var(--popover); font-size: 0.8125rem; pointer-events: none }

.ledger { display: flex; justify-content: space-between; align-items: baseline; padding: 0.5rem 0.75rem; border-radius: var(--radius); background: var(--muted); color: var(--muted-foreground) }
.ledger span { text-align: center; font-size: 0.75rem }
.ledger b { display: block; font-size: 1.125rem; color: var(--foreground) }

dl { display: grid; gap: 0.25rem; margin: 0; font-size: 0.875rem }
dl div { display: flex; justify-content: space-between; gap: 0.5rem }
dt { font-size: inherit; font-weight: 400; color: var(--muted-foreground) }
dd { margin: 0; font-weight: 600; white-space: nowrap }
.estimate-note { margin-top: 0.5rem }

.windows { --plot-height: 2rem; display: grid; gap: 0.625rem; padding-top: 0.5rem }
.busy { fill: var(--line); background: var(--line) }
.needed { fill: var(--idle); background: var(--idle) }
.idle { fill: var(--accent); background: var(--accent) }
