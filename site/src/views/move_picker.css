.picker { --gap: 0.5rem; align-self: start }
h3 { font-size: 1.0625rem }
h3:not(:first-child) { margin-top: 0.5rem }
.moves { display: grid; gap: 0.25rem }
.move { display: grid; grid-template-columns: 1fr auto; place-content: center; place-items: center end; gap: 0 0.75rem; width: 100%; min-height: 2.5rem; padding: 0 0.625rem; border: 1px solid var(--border); border-radius: var(--radius); line-height: 1.25 }
.move span { grid-row: span 2; justify-self: start }
.move b { font-size: 0.8125rem; white-space: nowrap }
.move b:last-child { grid-row: span 2 }
.move small { font-size: 0.6875rem; color: var(--muted-foreground) }
.move[aria-pressed="true"] { border-color: var(--primary-text); background: var(--selected); box-shadow: inset 3px 0 var(--primary-text) }
