.pads { display: grid; grid-template-columns: repeat(auto-fit, minmax(min(21rem, 100%), 1fr)); gap: 0.5rem 1rem }
.live { --gap: 0.5rem }
.live > footer { display: flex; flex-wrap: wrap; justify-content: space-between; align-items: center; gap: 0.75rem 2rem; padding-top: 0.5rem }
.live > footer p { flex: 1 1 20rem; max-width: 46rem }

/* The bar has a fixed height, so that a long description doesn't push the buttons down. */
.last-tap { position: sticky; top: 0; z-index: 1; display: flex; align-items: center; gap: 0.25rem; height: 2.75rem; background: var(--paper) }
.last-tap p { flex: 1; line-height: 1.2 }
.keys { font-size: 0.8125rem; color: var(--muted-foreground) }
@media (width >= 40rem) {
  .keys { display: flex; flex-wrap: wrap; align-items: center; gap: 0.25rem 0.5rem }
  .keys :global(div) { border: 0 }
  .keys :global(dd) { margin: 0 1rem 0 0 }
}
