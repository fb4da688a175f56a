.assumptions { --gap: 0.5rem; max-width: 48rem }
.assumptions ul { margin: 0; color: var(--muted-foreground) }
