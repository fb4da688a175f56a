.pad { --key-height: 3.75rem; display: grid; grid-template-columns: minmax(0, 1fr); align-content: start; gap: 0.5rem; padding: 0.75rem; border-top: 3px solid var(--line) }
header { display: grid; grid-template-columns: auto 1fr auto; align-items: baseline; gap: 0.75rem; min-height: 0; padding: 0 }
h2 { font-size: 1.25rem }
.count { color: var(--muted-foreground) }
.count b { font-size: 1.125rem; color: var(--foreground) }

/* Quick taps must count as taps, and not as a wish to zoom or to select the label. */
button { height: var(--key-height); min-width: 0; touch-action: manipulation; user-select: none }
button:active:enabled { scale: 0.96 }

.door { display: grid; grid-template-columns: 5.75rem minmax(0, 1fr) 3.75rem; gap: 0.25rem }
.join { padding: 0; border-color: transparent; background: var(--line); color: var(--card); font-size: 1rem; font-weight: 700 }
.people { display: flex; margin: 0; padding: 0; overflow: auto hidden; scrollbar-width: thin; border-radius: var(--radius); background: var(--muted); list-style: none }
.people li { margin: 0 }
.person { display: grid; place-content: center; place-items: center; min-width: 2.375rem; padding: 0 0.125rem; font-size: 0.6875rem; white-space: nowrap }
.person:not(.loss) { color: var(--line) }
.person :global(svg) { width: 1.375rem; height: 1.375rem; fill: currentColor }

.window { display: grid; grid-template-columns: 5.75rem repeat(4, 1fr); gap: 0.25rem }
.key { display: grid; place-content: center; place-items: center; gap: 0.125rem; padding: 0; font-size: 0.6875rem; line-height: 1.2 }
.key b { font-size: 0.8125rem }
.key:enabled { border: 1.5px solid currentColor; background: var(--card) }
.reach:enabled, .send:enabled { color: var(--line) }
.key:enabled:hover { background: color-mix(in srgb, currentColor 10%, var(--card)) }
.serving .reach { border-color: transparent; background: color-mix(in srgb, var(--line) 18%, transparent); color: var(--foreground); opacity: 1 }

@media (width < 40rem) {
  .pad { --key-height: 2.75rem; gap: 0.25rem; padding: 0.125rem 0.5rem 0.5rem }
  h2 { font-size: 1.0625rem }
}
