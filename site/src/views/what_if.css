.comparison { display: grid; grid-template-columns: 21rem minmax(0, 1fr); gap: 1rem 2rem }

@media (width < 60rem) {
  .comparison { grid-template-columns: minmax(0, 1fr) }
}
