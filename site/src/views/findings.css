.line-cards { display: grid; grid-template-columns: repeat(auto-fit, minmax(min(18rem, 100%), 1fr)); gap: 1rem }
.stroke.arrived { background: var(--all-lines) }
.totals > div { padding-top: 0; border-top: 0 }
