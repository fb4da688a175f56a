.picker { --gap: 0.5rem; align-self: start }
h3 { font-size: 1.0625rem }
h3:not(:first-child) { margin-top: 0.5rem }
.moves { display: grid; gap: 0.25rem }
.move { display: flex; justify-content: space-between; align-items: center; gap: 0.75rem; width: 100%; min-height: 2.5rem; padding: 0 0.625rem; border: 1px solid var(--border); border-radius: var(--radius) }
.move b { font-size: 0.8125rem; white-space: nowrap }
.move[aria-pressed="true"] { border-color: var(--primary-text); background: var(--selected); box-shadow: inset 3px 0 var(--primary-text) }
