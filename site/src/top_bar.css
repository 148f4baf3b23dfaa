header {
  z-index: 1;
  display: flex;
  align-items: center;
  justify-content: space-between;
  padding: 0.75rem 1.5rem 0;
}

h1 { margin: 0; font-size: 1.5rem; font-style: italic; white-space: nowrap }
nav { display: flex; gap: 0.4rem }
button { border: 1px solid #2b211833; background: var(--paper); color: var(--ink) }
button:hover { background: white }

/* A small screen shows only the icons, and keeps their labels for screen readers. */
@media (width < 54rem) {
  header { gap: 6px; padding: 0.5rem 8px 0 12px }
  h1 { font-size: min(1.3rem, 4.2vw); line-height: 1.1; white-space: normal }
  nav { flex: none; gap: 4px }
  button { width: min(2.4rem, 12vw); height: 2.4rem; padding: 0 }
  span { position: absolute; width: 1px; height: 1px; overflow: hidden; clip-path: inset(50%) }
}
