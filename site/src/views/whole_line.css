.everyone { --key-height: 3.25rem; display: grid; grid-template-columns: repeat(auto-fill, minmax(3.25rem, 1fr)); gap: 0.25rem; max-height: 50dvh; margin: 0; padding: 0.125rem; overflow-y: auto; list-style: none }
li { position: relative; margin: 0; border-radius: var(--radius); background: var(--muted) }
li:has(> :global([aria-pressed=true])) { outline: 2px solid var(--line); background: color-mix(in srgb, var(--line) 18%, transparent) }
li small { position: absolute; top: 0.125rem; left: 0.25rem; font-size: 0.6875rem; color: var(--muted-foreground); pointer-events: none }
footer button { flex: 1 1 auto; min-height: 2.75rem; touch-action: manipulation }
