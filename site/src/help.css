.lead-in { margin: 0.25rem 0 1rem; font-size: 1.05rem }
p { margin: 0 }
h3 { margin: 0 0 0.5rem; font-size: 1.05rem }

.example, .notes {
  display: grid;
  grid-template-columns: repeat(3, minmax(0, 1fr));
  gap: 1.25rem 1.5rem;
}

.example { margin: 0; padding: 0; list-style: none }
.example li { margin: 0 }
.totals { margin: 0.2rem 0 0.3rem; color: var(--faded-ink); font-weight: 700; text-align: center }

.tiles {
  display: grid;
  grid-template-columns: repeat(9, minmax(0, 1fr));
  gap: 3px;
  align-items: center;
  padding: 5px;
  border: 4px solid #742c1e;
  border-radius: 0.7rem;
  background: var(--vial);
}

.tiles span {
  display: grid;
  padding-block: 0.15rem;
  border-radius: 0.25rem;
  background: var(--face);
  color: var(--lettering);
  line-height: 1.15;
  text-align: center;
}

.tiles b { font-family: var(--font-heading); font-size: min(1.05rem, 6vw) }
.tiles small { color: inherit; font-size: 0.7rem }
.tiles .changed { outline: 2.5px solid #1457d6 }
.tiles .bubble { aspect-ratio: 1; border: 2px solid #6f9a1c; border-radius: 50%; background: white }

.notes {
  grid-template-columns: 1.6fr 1fr 1.2fr;
  margin-top: 1.25rem;
  padding-top: 1rem;
  border-top: 1px solid #dccba6;
}

.days { grid-template-columns: 1fr 1fr }
.notes ul { margin: 0; padding-left: 1.1rem }
.notes section { margin: 0 }

@media (width < 52rem) {
  .example, .notes { grid-template-columns: minmax(0, 1fr) }
}

.welcome {
  margin: 0.4rem 0.75rem 0;
  padding: 0.5rem 0.75rem;
  border-radius: 0.25rem;
  background: #fff3b0;
  box-shadow: 0 2px 5px #3a241040;
}

.welcome button { text-decoration: underline }

/* Where there's room, it's a note stuck to the wall beside TEA POT. A day's shelf is too long for
   that, so there it stays above. */
@media (width >= 64rem) {
  .welcome { align-self: center }

  .welcome.beside {
    position: absolute;
    top: 4.2rem;
    left: 1rem;
    z-index: 1;
    width: 17rem;
    padding: 0.75rem 1rem;
    font-size: 0.95rem;
    rotate: -2deg;
  }
}
