svg { width: 100% }
text { fill: var(--muted-foreground); font-size: 11px }
tspan { fill: var(--line); font-weight: 700 }
.ground { fill: var(--muted) }
.window { fill: var(--card); stroke: var(--line); transition: fill 0.3s }
.window.idle { fill: var(--idle) }
.figure { fill: var(--line) }
.figure.again { fill: var(--loss) }

@media (prefers-reduced-motion: no-preference) {
  .figure { transition: translate 0.35s ease-out, fill 0.35s }
}
