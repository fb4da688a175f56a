.choices { display: grid; grid-template-columns: 1fr 1fr; gap: 0.5rem }
button { min-height: 2.75rem; touch-action: manipulation }
