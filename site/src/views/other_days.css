p { min-height: 2lh; color: var(--muted-foreground) }
b, strong { color: var(--foreground) }
.strip { position: relative; height: 1px; margin: 1rem 2rem 1.5rem; background: var(--input) }
.zero { position: absolute; top: -0.4375rem; height: 0.875rem; border-left: 1px solid var(--foreground) }
.zero small { position: absolute; top: 100%; translate: -50%; font-size: 0.75rem; white-space: nowrap; color: var(--muted-foreground) }
i { position: absolute; width: 0.75rem; height: 0.75rem; translate: -50% -50%; border-radius: 50%; background: var(--success-mark); opacity: 0.6 }
.worse { background: var(--loss) }
.extremes { display: inline-block }
