.panel {
  width: 58rem;
  max-width: calc(100vw - 1.5rem);
  background: var(--paper);
  color: var(--ink);
}

header { display: flex; align-items: center; justify-content: space-between; margin: 0 }
h2 { margin: 0; font-size: 1.5rem }
