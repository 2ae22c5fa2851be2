.transport { display: flex; flex-wrap: wrap; gap: 0.4rem 0.75rem; align-items: center }
select { width: auto }
p { flex: 1 0 100%; width: 0; margin: 0; color: var(--alarm); font-size: 0.8rem }

.play {
  width: 11.5rem;
  min-height: 2.6rem;
  border: none;
  background: var(--crane);
  color: var(--ink);
  font: 700 1.15rem var(--font-display);
  white-space: nowrap;
}

.play:hover { background: #ffd36e }
.play :global(svg) { color: inherit; fill: currentColor }
.tempo { display: flex; gap: 0.5rem; align-items: center; font-size: 0.8rem; white-space: nowrap }
.tempo input { width: 6.5rem; min-width: 0; accent-color: var(--crane) }
.tempo span { width: 3.4rem; color: var(--dim); font-variant-numeric: tabular-nums }

/* Here the whole page scrolls, and Stop has to stay within reach. */
@media (width < 72rem) {
  .transport {
    position: fixed;
    inset: auto 0 0;
    z-index: 5;
    gap: 0.4rem 0.6rem;
    justify-content: center;
    padding: 0.5rem;
    border-top: 1px solid var(--line);
    background: var(--night);
  }
}

@media (width < 40rem) {
  .play { width: 9.25rem; padding-inline: 0; font-size: 1.05rem }
  select { flex: 1 1 0; min-width: 0; font-size: 0.85rem }
  .tempo { flex-direction: column; gap: 0 }
  .tempo input { width: 4.5rem }
}
