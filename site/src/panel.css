.panel {
  width: 58rem;
  max-width: calc(100vw - 24px);
  background: var(--paper);
  color: var(--ink);
  text-align: start;
}

/* Its top stays where it is, so that a button doesn't move when what's below it grows. */
.slim { width: 36rem; max-height: 94dvh; margin-top: 3dvh }

header {
  display: flex;
  flex-wrap: nowrap;
  align-items: center;
  justify-content: space-between;
  margin: 0;
}

h2 { margin: 0; font-size: min(1.5rem, 9vw) }

/* Close hangs out into the margin, which on a phone doesn't grow with it. */
@media (width < 36rem) {
  header button { margin-inline-end: -8px }
}
