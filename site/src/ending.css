.ending {
  display: grid;
  gap: 0.5rem;
  place-content: center;
  justify-items: center;
  padding: 0.75rem 1rem;
  border-radius: 0.6rem;
  background: var(--paper);
  text-align: center;
  animation: rise 0.5s ease-out;
}

@keyframes rise {
  from { opacity: 0; translate: 0 1rem }
}

h2 { margin: 0; font-size: 1.7rem; line-height: 1.25 }
p { margin: 0 }
.award { display: flex; font-size: 1.9rem }
.par-route { color: var(--faded-ink); font-size: 0.8rem }
.row { justify-content: center; margin-top: 0.2rem }
button, .copy { height: 2.6rem; padding-inline: 1.2rem; font-size: 1rem }

@media (width < 36rem) {
  .ending { padding-inline: 16px }
  .row > :global(button) { max-width: 100%; height: auto; min-height: 2.6rem; white-space: normal }

  /* A daily win has three buttons, which share one row unless the text is enlarged. */
  .ending:has(.copy) { padding-inline: 0.4rem }
  .row:has(.copy) { gap: 0.3rem }
  .row:has(.copy) > :global(button) { padding-inline: 0.55rem; font-size: 0.9rem }
}
