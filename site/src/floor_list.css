.step:focus { outline: none }
.keyboard { display: flex; height: 6rem }

.piano-key {
  display: flex;
  flex: 1 1 0;
  flex-direction: column;
  gap: 0.1rem;
  align-items: center;
  justify-content: end;
  min-width: 0;
  padding: 0 0 0.2rem;
  border: 1px solid var(--panel);
  border-radius: 0 0 0.35rem 0.35rem;
  background: var(--paper);
  color: var(--ink);
  font: 700 0.95rem / 1.2 var(--font-display);
}

.piano-key.black {
  z-index: 1;
  flex: 0 0 9.5%;
  height: 60%;
  margin-inline: -4.75%;
  background: #2b2650;
  color: var(--paper);
  font-size: 0.8rem;
}

.piano-key:enabled:hover { background: var(--crane); color: var(--ink) }
.piano-key:disabled { opacity: 1; filter: brightness(0.55) }
.has-pivot::before { content: ""; width: 0.45rem; height: 0.45rem; border-radius: 50%; background: #c98500 }
.black.has-pivot:not(:hover)::before { background: var(--crane) }

.floor-row { display: flex; flex: 1; gap: 0.25rem; align-items: center; min-width: 0 }
.summary[aria-pressed] { background: none }
.summary { display: flex; flex: 1; gap: 0.5rem; align-items: center; justify-content: space-between; padding: 0 }
.summary strong { color: oklch(0.84 0.11 var(--hue)); font: 700 1.1rem var(--font-display) }
.summary small { color: var(--dim); font-size: 0.75rem }
