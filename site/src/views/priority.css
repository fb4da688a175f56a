.lines { display: grid; grid-template-columns: repeat(auto-fit, minmax(min(18rem, 100%), 1fr)); gap: 1rem }
.card { --gap: 0.75rem; border-top: 3px solid var(--line) }
.groups { display: grid; grid-template-columns: 1fr 1fr; gap: 1rem }
h4 { margin: 0 0 0.375rem; font-size: 0.875rem; color: var(--line) }

dl { display: grid; gap: 0.25rem; margin: 0; font-size: 0.875rem }
dt { font-size: inherit; font-weight: 400; color: var(--muted-foreground) }
dd { margin: 0; font-weight: 600; white-space: nowrap }
.calls { padding-top: 0.75rem; border-top: 1px solid var(--border) }
.calls div { display: flex; justify-content: space-between; gap: 0.5rem }
