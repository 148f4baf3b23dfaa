.page {
  display: flex;
  flex-direction: column;
  min-height: 100dvh;
  color: var(--ink);
  background: var(--wallpaper), var(--wall);
  overflow-x: clip;
}

main { display: flex; flex: 1; flex-direction: column }

.bad-link {
  align-self: center;
  margin: 0.4rem 0.75rem 0;
  padding: 0.4rem 1rem;
  border-radius: 0.25rem;
  background: var(--paper);
  box-shadow: 0 2px 5px #3a241040;
  color: #742c1e;
  font-weight: 700;
}

/* The drawing takes whatever height the bench leaves. */
.wall { position: relative; flex: 1; min-height: 17rem }
.wall > :global(svg) { position: absolute; inset: 0 }

.worktop {
  display: grid;
  grid-template-columns: minmax(0, 39rem);
  gap: 0.9rem 1.5rem;
  justify-content: center;
  padding: 0.7rem 1.25rem 1.1rem;
  border-top: 8px solid #8a5a30;
  background: linear-gradient(#0000002e, transparent 14px), #3f2a1a;
}

@media (width >= 64rem) {
  .worktop { grid-template-columns: 14rem minmax(0, 39rem) 14rem }
  .worktop > :global(.ticket) { order: -1 }
  .worktop > :global(:is(.ticket, .tools)) { align-self: center }
}

@media (width < 36rem) {
  .wall { min-height: 62vw }
  .worktop { padding-inline: 8px }
}
