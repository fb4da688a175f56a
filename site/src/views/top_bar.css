.top-bar { display: flex; align-items: center; gap: 0.5rem; padding-bottom: 0.75rem; border-bottom: 3px double var(--input) }
.name { display: flex; flex: 1; align-items: center; gap: 0.5rem; font: 700 1.125rem/1.1 var(--font-heading) }

@media (width < 40rem) {
  .top-bar { gap: 0.25rem; padding-bottom: 0.5rem }
  .name { font-size: 0.9375rem }
}
