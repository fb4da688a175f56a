.verdict { font-size: 1.75rem; line-height: 1.2 }
.verdict span { display: inline-block }
.changes { display: grid; grid-template-columns: 1.7fr repeat(3, 1fr); gap: 0.75rem 1rem }

@media (width < 60rem) {
  .verdict { font-size: 1.375rem }
  .changes { grid-template-columns: 1fr 1fr }
}
