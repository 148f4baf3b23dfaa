.tally { margin: 0; color: var(--faded-ink) }

.room {
  display: grid;
  grid-template-columns: repeat(6, 1fr);
  gap: 0.2rem 0.4rem;
  margin: 0.6rem 0 0;
  padding: 0.5rem 0.6rem;
  border-radius: 0.6rem;
  background: var(--wall);
}

h3 { grid-column: 1 / -1; margin: 0 0.3rem; font-size: 1rem }

.choice {
  display: grid;
  gap: 0.4rem;
  justify-items: center;
  padding: 0.55rem 0.3rem 0.4rem;
  border-radius: 0.5rem;
}

.choice:hover { background: #ffffff70 }
.choice[aria-current="true"] { background: #ffffffc0 }
small { color: #4d4032; font-size: 0.8rem; line-height: 1rem }

/* Each name stands on a little shelf of its own. */
b {
  width: 100%;
  border-bottom: 6px solid #b57b3d;
  font-family: var(--font-heading);
  font-size: 0.85rem;
  text-align: center;
  white-space: nowrap;
}

.crooked b { rotate: 4deg }
.crooked:nth-child(odd) b { rotate: -5deg }

/* The button that asks keeps to the left half of the window, and Clear them to the right half, so
   a second tap can't answer the question, however short the window is. */
footer { justify-content: start }
footer button { max-width: calc(50% - 8px); height: auto; padding: 4px 12px; white-space: normal }

@media (width < 58rem) {
  .room { grid-template-columns: repeat(3, 1fr) }
}

@media (width < 36rem) {
  .room { grid-template-columns: repeat(auto-fit, minmax(max(6.9rem, 40%), 1fr)) }
  .choice { padding-inline: 0.15rem }
  b { white-space: normal }
}
