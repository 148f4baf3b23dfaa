/* The height is the same with a keyboard or an ending, so that the shelf above doesn't jump. */
.bench { display: grid; grid-template-columns: minmax(0, 1fr); gap: 0.6rem; min-height: 15.6rem }
p { margin: 0 }

.notice {
  display: grid;
  place-items: center;
  min-height: 1.5rem;
  color: #f6e7cb;
  font-size: 0.95rem;
  line-height: 1.25;
  text-align: center;
}

.complaint { color: #ffc9a8; font-weight: 700; animation: shake 0.35s }

@keyframes shake {
  25% { translate: -5px }
  75% { translate: 5px }
}

.preview {
  display: flex;
  gap: 0.75rem;
  align-items: center;
  justify-content: space-between;
  padding: 0.5rem 0.75rem 0.5rem 1rem;
  border-radius: 0.6rem;
  background: var(--paper);
}

.forecast { color: var(--faded-ink); font-size: 0.875rem; line-height: 1.25 }
.pieces { display: flex; gap: 0.7rem; align-items: center }

.gap {
  flex: none;
  width: 0.9rem;
  height: 0.9rem;
  border: 2px solid #6f9a1c;
  border-radius: 50%;
  background: #f1fbd0;
}

.piece {
  display: inline-flex;
  gap: 0.2rem;
  align-items: center;
  font-size: 1.45rem;
  line-height: 1.35;
}

.piece b { font-family: var(--font-heading); letter-spacing: 0.05em }
.known { color: #25632f }
.mistake { color: #a8321c }

.release {
  flex: none;
  height: 3rem;
  padding-inline: 1.4rem;
  border: 2px solid #cdbb98;
  background: transparent;
  color: var(--faded-ink);
  font-size: 1.05rem;
  font-weight: 700;
}

.release.ready { border-color: #6f9a1c; background: var(--vial); color: #1f2e05 }

.keyboard { display: grid; gap: 0.45rem }
.keys { display: flex; gap: 0.35rem; justify-content: center }

.key {
  display: flex;
  gap: 0.15rem;
  align-items: baseline;
  justify-content: center;
  width: calc((100% - 9 * 0.35rem) / 10);
  height: 2.6rem;
  padding: 0;
  border-radius: 0.4rem;
  background: var(--face);
  box-shadow: 0 3px 0 var(--edge);
  color: var(--lettering);
  line-height: 2.6rem;
  touch-action: manipulation;
}

.key b { font-family: var(--font-heading); font-size: 1.3rem }
.key small { color: inherit; font-size: 0.8rem; font-weight: 700 }
.key:hover { filter: brightness(1.08) }
.key:active { translate: 0 2px; box-shadow: 0 1px 0 var(--edge) }

.put-back {
  --face: #7a6450;
  --edge: #241609;
  --lettering: white;
  align-items: center;
  width: 15%;
  font-size: 1.2rem;
}

.put-back:disabled { opacity: 0.45 }

@media (width < 36rem) {
  .bench { min-height: 17.5rem }
  .notice { min-height: 2.3rem; font-size: 0.9rem }
  .preview { flex-wrap: wrap; gap: 0.4rem; padding: 0.5rem 0.6rem }
  .preview > div { flex: 99 1 11rem }
  .forecast { font-size: 0.75rem }
  .pieces { gap: 0.35rem }
  .piece { font-size: min(1.05rem, 4vw) }
  .release { flex-grow: 1; padding-inline: 0.45rem; font-size: 0.9rem }
  .keys { gap: 4px }
  .key { flex-direction: column; gap: 0; align-items: center; height: 2.9rem; line-height: 1.1 }
  .key:not(.put-back) { width: calc((100% - 9 * 4px) / 10) }
  .key b { font-size: min(1.15rem, 6vw) }
  .key small { font-size: min(0.8rem, 4.5vw) }
}
