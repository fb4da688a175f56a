.study-heading { display: flex; flex-wrap: wrap; align-items: baseline; gap: 0 1rem }
.study-heading h1 { min-width: 0; overflow-wrap: anywhere }
.welcome { max-width: 48rem; margin-top: -0.75rem; color: var(--muted-foreground) }
.screen { display: grid; grid-template-columns: minmax(0, 1fr); gap: 2rem; padding: 0 }
