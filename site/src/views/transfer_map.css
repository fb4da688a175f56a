svg { width: 100%; max-width: 32rem; margin: auto; overflow: visible; --arc: light-dark(#b9b2a5, #6b655c) }
text { text-anchor: middle }
.stop rect { fill: var(--line) }
.stop text { fill: var(--card); font-size: 14px; font-weight: 700 }
.stop .again { font-size: 10px; font-weight: 400 }
.arc path { fill: none; stroke: var(--arc) }
.arc .repeats { stroke: var(--loss) }
.arc polygon { fill: var(--arc) }
.arc text { fill: var(--muted-foreground); font-size: 13px }
.arc tspan { fill: var(--foreground); font-weight: 700 }
