.comparison { display: grid; grid-template-columns: 21rem minmax(0, 1fr); gap: 1rem 2rem }
.verdict { font-size: 1.75rem; line-height: 1.2 }
.verdict span { display: inline-block }
.changes { display: grid; grid-template-columns: 1.7fr repeat(3, 1fr); gap: 0.75rem 1rem }

.line-changes { --gap: 0.625rem; --plot-height: 3.5rem }
.line-changes > :global(.time-axis) { margin-top: -0.625rem }
.caption { margin-bottom: 0.375rem; font-size: 0.875rem; color: var(--muted-foreground) }
.caption b { color: var(--line) }
.unmoved { fill: light-dark(#dcd6ca, #45413a); background: light-dark(#dcd6ca, #45413a) }
.moved { stroke: var(--line); background: var(--all-lines) }

.assumptions { --gap: 0.5rem; max-width: 48rem }
.assumptions ul { margin: 0; color: var(--muted-foreground) }

@media (width < 60rem) {
  .comparison { grid-template-columns: minmax(0, 1fr) }
  .verdict { font-size: 1.375rem }
  .changes { grid-template-columns: 1fr 1fr }
}
