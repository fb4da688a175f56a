.pad { --key-height: 3.75rem; display: grid; grid-template-columns: minmax(0, 1fr); align-content: start; gap: 0.5rem; padding: 0.75rem; border-top: 3px solid var(--line) }
header { display: grid; grid-template-columns: 5.75rem minmax(0, 1fr) minmax(0, 1.25fr) minmax(0, 0.75fr) minmax(0, 1fr); align-items: center; gap: 0.25rem; min-height: 0; margin: 0; padding: 0 }
header :global(.windows) { grid-column: -2; display: grid; place-content: center; place-items: center; gap: 0.125rem; height: var(--key-height); padding: 0; font-size: 0.6875rem }
hgroup { display: block; margin: 0 }
h2 { font-size: 1.125rem; line-height: 1.2 }
.count { margin: 0; line-height: 1.2; color: var(--muted-foreground) }
.count b { font-size: 1.125rem; color: var(--foreground) }

/* Quick taps must count as taps, and not as a wish to zoom or to select the label. */
button { height: var(--key-height); min-width: 0; touch-action: manipulation; user-select: none }
button:active:enabled { scale: 0.96 }

.door { display: grid; grid-template-columns: 5.75rem minmax(0, 1fr) 3.75rem; gap: 0.25rem }
.join { padding: 0; border-color: transparent; background: var(--line); color: var(--card); font-size: 1rem; font-weight: 700 }
.people { container-type: inline-size; display: flex; margin: 0; padding: 0; overflow: auto hidden; scrollbar-width: thin; border-radius: var(--radius); background: var(--muted); list-style: none }
.people li { flex: 0 0 calc(100% / var(--people-shown)); min-width: 0; margin: 0 }
.has-more { border-inline-end: 3px dotted var(--line) }

.window { display: grid; grid-template-columns: 5.75rem repeat(4, 1fr); gap: 0.25rem }
.key { display: grid; place-content: center; place-items: center; gap: 0.125rem; padding: 0; font-size: 0.6875rem; line-height: 1.2 }
.key b { font-size: 0.8125rem }
.key:enabled { border: 1.5px solid currentColor; background: var(--card) }
.reach:enabled, .send:enabled, .priority, .more { color: var(--line) }
.priority :global(svg), .reach :global(.star) { fill: currentColor }
.reach :global(.star) { display: inline; width: 1em; height: 1em; margin-inline-end: 0.25em; vertical-align: -0.125em }
.more:enabled { border-style: dotted }
.key:enabled:hover { background: color-mix(in srgb, currentColor 10%, var(--card)) }
.serving .reach { border-color: transparent; background: color-mix(in srgb, var(--line) 18%, transparent); color: var(--foreground); opacity: 1 }

@media (width < 40rem) {
  .pad { --key-height: 2.75rem; gap: 0.25rem; padding: 0.25rem 0.5rem 0.375rem }
  h2 { font-size: 1.0625rem }
}
