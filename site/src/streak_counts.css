.streaks { display: flex; flex-wrap: wrap; gap: 0 1.5rem; justify-content: center; margin: 0 }
div { display: flex; gap: 0.4rem; align-items: baseline }
dt { color: var(--faded-ink); font-size: 0.875rem }
dd { margin: 0; font: 700 1.2rem / 1.2 var(--font-heading) }
