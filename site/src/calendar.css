/* A paper calendar hangs from a nail, on the wallpaper of the room that's open. */
.backdrop {
  margin-top: 0.4rem;
  padding: 0.5rem 1.1rem 1.1rem;
  border-radius: 0.6rem;
  background: var(--wallpaper), var(--wall);
}

.hanger { display: block; width: min(12.5rem, 100%); margin-inline: auto }
.hanger path { fill: none; stroke: #7d6142; stroke-width: 2 }
.hanger circle { fill: #59616d; stroke: #39404b; stroke-width: 1.5 }

.sheet { border-radius: 0.3rem; background: #fffcf3; box-shadow: 3px 5px 8px #3a241040 }

.batten {
  display: flex;
  align-items: center;
  justify-content: space-between;
  padding: 0.3rem 0.4rem;
  border-bottom: 5px solid #a16c33;
  border-radius: 0.3rem 0.3rem 0 0;
  background: #d9a566;
}

.batten button { border: 1px solid #2b211833; background: var(--paper); color: var(--ink) }
.batten button:disabled { opacity: 0.35 }
h3 { margin: 0; font-size: 1.2rem }

.month {
  display: grid;
  grid-template-columns: repeat(7, minmax(0, 1fr));
  gap: 2px;
  padding: 0.3rem 0.4rem;
}

.weekday { color: var(--faded-ink); font-size: 0.75rem; text-align: center }

.day {
  position: relative;
  display: flex;
  flex-direction: column;
  gap: 0.2rem;
  justify-content: start;
  min-width: 0;
  height: 3.6rem;
  padding: 0.35rem 0 0;
  border-radius: 0.35rem;
  font-size: 0.8rem;
}

.day:hover:enabled { background: #f3e7cb }
.day.open { background: var(--wall) }
.day[aria-current] { box-shadow: inset 0 0 0 2px #742c1e }

/* Each date stands on a little shelf, which is crooked until it's won. Later ones aren't up yet. */
b {
  width: 72%;
  border-bottom: 4px solid #b57b3d;
  font: 700 1rem / 1.2 var(--font-heading);
  text-align: center;
}

.day:enabled:not(.straight) b { rotate: 5deg }
.day:enabled:not(.straight):nth-child(odd) b { rotate: -6deg }
.day:disabled { opacity: 0.4 }
.day:disabled b { border-color: transparent; font-weight: 400 }
small { color: #4d4032; font-size: 0.7rem; line-height: 0.95; text-align: center; white-space: normal }

.bubble {
  width: 0.75rem;
  height: 0.75rem;
  border: 2px solid #557a10;
  border-radius: 50%;
  background: var(--vial);
}

.day .bubble { position: absolute; top: 0.2rem; right: 0.2rem }

.foot {
  display: flex;
  flex-wrap: wrap;
  gap: 0.1rem 1.5rem;
  align-items: center;
  justify-content: space-around;
  padding: 0.5rem;
  border-top: 1px solid #dccba6;
}

.legend {
  display: flex;
  gap: 0.35rem;
  align-items: center;
  margin: 0;
  color: var(--faded-ink);
  font-size: 0.875rem;
}

@media (width < 36rem) {
  .backdrop { margin-inline: -12px; padding: 0.4rem 5px 0.6rem }
  .batten { padding-inline: 6px }
  h3 { font-size: min(1.2rem, 6.5vw); text-align: center }
  .month { gap: 0; padding-inline: 2px }
  .weekday { font-size: min(0.75rem, 4.5vw) }
  .day { height: min(3.6rem, 20vw); font-size: min(0.58rem, 3vw) }
  .day .bubble { top: 0; right: 0; width: 12px; height: 12px; scale: 0.85 }
  b { font-size: min(0.9rem, 5.5vw) }
  small { font-size: min(0.7rem, 4vw) }
}
