@import "stet/look";

@palette { color: #17766b; gray: warm; buttons: ink }

:root {
  --font-heading: "Iowan Old Style", "Palatino Linotype", Charter, Georgia, "Liberation Serif", serif;
  --radius: 6px;
  --paper: light-dark(#f8f5ee, #171614);
  --reception: light-dark(#127d70, #4cc2b1);
  --cashier: light-dark(#2d69c4, #7aaaf5);
  --filing: light-dark(#8a4db5, #c79bec);
  --all-lines: linear-gradient(to right, var(--reception) 33%, var(--cashier) 33% 66%, var(--filing) 66%);
  --loss: light-dark(#c43a1c, #ff8a6b);
  --idle: light-dark(#eab543, #c8962a);
}

body { background: var(--paper); font-variant-numeric: tabular-nums }
h1, h2, h3, p, header { margin-block: 0 }
h1 { font-size: 2rem }
h2, h3 { font-family: var(--font-heading) }
h2 { font-size: 1.5rem }
h3 { font-size: 1.25rem }
h3 small { font: italic 400 0.8125rem var(--font-sans); color: var(--muted-foreground) }

.page { display: grid; grid-template-columns: minmax(0, 1fr); gap: 1.25rem; max-width: 76rem; margin-inline: auto; padding: 1.25rem 1.5rem 4rem }

/* Inside one of these, --line is that line's color. */
.line-reception { --line: var(--reception) }
.line-cashier { --line: var(--cashier) }
.line-filing { --line: var(--filing) }

.loss { color: var(--loss) }
.estimate-note { font-size: 0.8125rem; font-style: italic; color: var(--muted-foreground) }
.section-heading { display: flex; flex-wrap: wrap; justify-content: space-between; align-items: end; gap: 0.5rem 2rem }
.pair { display: grid; grid-template-columns: repeat(auto-fit, minmax(min(24rem, 100%), 1fr)); gap: 1rem }

.legend { display: flex; flex-wrap: wrap; gap: 0.25rem 1rem; margin: 0; padding: 0; list-style: none; font-size: 0.8125rem; color: var(--muted-foreground) }
.legend li { margin: 0 }
.swatch { display: inline-block; width: 0.7em; height: 0.7em; margin-inline-end: 0.5em; border-radius: 2px }
.stroke { display: inline-block; width: 1.25rem; height: 2px; margin-inline-end: 0.5em; vertical-align: middle; background: var(--foreground) }

@media (width < 40rem) {
  h1, .stats dd:first-of-type { font-size: 1.5rem }
  .page { gap: 0.875rem; padding: 0.75rem 0.75rem 3rem }
}
