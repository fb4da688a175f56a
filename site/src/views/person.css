.person { display: grid; place-content: center; place-items: center; width: 100%; height: var(--key-height); padding: 0; font-size: min(0.6875rem, 5.7cqw); line-height: 1; word-spacing: -0.2em; text-align: center; white-space: normal; touch-action: manipulation; user-select: none }
.person:active { scale: 0.96 }
.person:not(.loss) { color: var(--line) }
.person :global(svg) { width: 1.375rem; height: 1.375rem; fill: currentColor }
