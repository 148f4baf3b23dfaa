.ticket {
  padding: 0.6rem 0.9rem 0.7rem;
  border-radius: 0.25rem;
  background: var(--paper);
  box-shadow: 0 3px 8px #0006;
}

h2 { margin: 0; font-size: 1rem; line-height: 1.4 }

.allowance {
  display: flex;
  justify-content: space-between;
  margin: 0 0 0.2rem;
  font-size: 0.875rem;
}

.allowance span, .move, .weights { color: var(--faded-ink) }
ol { margin: 0; padding: 0; border-top: 2px solid var(--ink); list-style: none }

li {
  display: flex;
  gap: 0.4rem;
  align-items: center;
  height: 1.4rem;
  margin: 0;
  border-bottom: 1px solid #dccba6;
  font-size: 0.8rem;
  white-space: nowrap;
}

li.par { border-bottom: 2px dashed #6f9a1c }
.move { flex: none; width: 0.7rem }

.words {
  flex: 1;
  font-family: var(--font-heading);
  font-size: 0.85rem;
  font-weight: 700;
  word-spacing: 0.2em;
}

mark { padding: 0; border-radius: 0; background: none; color: #1457d6; text-decoration: underline }
