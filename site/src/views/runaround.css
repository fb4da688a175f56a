.bar { display: flex; height: 1.5rem; overflow: hidden; border-radius: 3px }
.first { background: light-dark(#ddd7cb, #4a463f) }
.onward { background: light-dark(#8c8578, #938c80) }
.repeat { background: var(--loss) }
.shares { display: flex; flex-wrap: wrap; justify-content: space-between; gap: 0.5rem 1.5rem; margin: 0; padding: 0; list-style: none; color: var(--muted-foreground) }
.shares b { display: block; font-size: 1.0625rem; color: var(--foreground) }
li { margin: 0 }

.routes { display: grid; gap: 0.625rem; margin: 0; padding: 0; list-style: none }
.routes p { display: flex; justify-content: space-between; gap: 1rem; font-size: 0.875rem }
.routes b { white-space: nowrap }
.routes .bar { height: 0.75rem; margin-top: 0.125rem }
.routes i { background: var(--line) }
.routes .again { background: var(--loss) }
.routes .in-line { opacity: 0.35 }
