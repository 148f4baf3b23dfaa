.tools { display: grid; gap: 0.9rem; color: #f6e7cb }
.buttons { display: flex; gap: 0.4rem }

button {
  flex: 1;
  flex-direction: column;
  gap: 0.15rem;
  height: 3.5rem;
  padding: 0;
  border: 1px solid #8a6c4e;
  background: #57402b;
  color: #fff3dc;
}

button:hover:enabled { background: #6b5037 }
button:disabled { opacity: 0.4 }

.weights { display: grid; grid-template-columns: 1fr; gap: 0.35rem; margin: 0 }
.weights div { display: flex; flex-wrap: wrap; align-items: center; justify-content: space-between }
dt { display: flex; gap: 0.5rem; align-items: center; color: inherit; font-size: 0.875rem }
dd { margin: 0; font-family: var(--font-heading); font-weight: 700; letter-spacing: 0.2em }

dt b {
  width: 1.5rem;
  border-radius: 0.25rem;
  background: var(--face);
  box-shadow: 0 2px 0 var(--edge);
  color: var(--lettering);
  line-height: 1.5rem;
  text-align: center;
}

/* The keys show the weights too, so a small screen does without the table. */
@media (width < 64rem) {
  .buttons { flex-wrap: wrap }
  button { flex-basis: 5.5rem; flex-direction: row; gap: 0.4rem; height: 2.6rem }
  .tools .weights { display: none }
}
