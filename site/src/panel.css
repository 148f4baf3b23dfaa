.panel {
  width: 58rem;
  max-width: calc(100vw - 1.5rem);
  background: var(--paper);
  color: var(--ink);
  text-align: start;
}

/* Its top stays where it is, so that a button doesn't move when what's below it grows. */
.slim { width: 36rem; max-height: 94dvh; margin-top: 3dvh }

header { display: flex; align-items: center; justify-content: space-between; margin: 0 }
h2 { margin: 0; font-size: 1.5rem }
