.line-cards { display: grid; grid-template-columns: repeat(auto-fit, minmax(min(18rem, 100%), 1fr)); gap: 1rem }
.stroke.arrived { background: linear-gradient(to right, var(--reception) 33%, var(--cashier) 33% 66%, var(--filing) 66%) }
.totals > div { padding-top: 0; border-top: 0 }
