/* On a phone, a row's words wrap and its cells close up, so that its buttons stay on the screen. */
@media (width < 40rem) {
  .tap-log :global(:is(th, td)) { padding-inline: 0.25rem; font-size: 0.875rem }
  .tap-log :global(:is(th, td):first-child) { padding-inline-start: 0 }
  .tap-log :global(:is(th, td):last-child) { padding-inline: 0 }
  .tap-log :global(td.wrap) { min-width: 0 }
  .tap-log :global(th:nth-child(3) *) { white-space: normal; text-align: start }
}
