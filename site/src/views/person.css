.person { display: grid; place-content: center; place-items: center; height: var(--key-height); min-width: 2.375rem; padding: 0 0.125rem; font-size: 0.6875rem; white-space: nowrap; touch-action: manipulation; user-select: none }
.person:active { scale: 0.96 }
.person:not(.loss) { color: var(--line) }
.person :global(svg) { width: 1.375rem; height: 1.375rem; fill: currentColor }
