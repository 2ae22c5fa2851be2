.crane { position: absolute; inset: 0.75rem 0 0; pointer-events: none }
.crane > *, .confetti { position: absolute }

.mast { inset: 2rem var(--tail) 0 auto; width: 1.5rem }
.jib { inset: 2rem calc(var(--tail) - 2rem) auto 6%; height: 1.25rem }
.cab { top: 0; right: calc(var(--tail) - 2.25rem); width: 6rem }
.stays { top: 0.25rem; left: 6%; width: calc(94% - var(--tail) - 0.75rem); height: 1.8rem }

.paint { fill: var(--crane) }
.steel { fill: none; stroke: var(--crane); stroke-width: 3 }
.rope, .stays path { fill: none; stroke: #d9d4f5; vector-effect: non-scaling-stroke }
.limb { fill: none; stroke-width: 3.5; stroke-linecap: round; stroke-linejoin: round }
.stick { stroke: var(--paper); stroke-width: 2; stroke-linecap: round }
.beacon { fill: #ff5d5d; filter: drop-shadow(0 0 3px #ff5d5d) }

/* Its background is the cable. */
.hoist {
  top: 3.25rem;
  right: calc(var(--tail) + 1.5rem);
  display: grid;
  align-content: space-between;
  justify-items: center;
  width: var(--lane);
  background: linear-gradient(#d9d4f5 0 0) top / 2px calc(100% - var(--lane) * 0.66) no-repeat;
}

.hoist::before { content: ""; width: 1.4rem; height: 0.4rem; border-radius: 0 0 0.3rem 0.3rem; background: #d9d4f5 }
.hoist.resting { transition: bottom 1.4s ease-in-out }
.band { width: 90%; overflow: visible }

/* Its side borders are the ropes that it hangs by. */
.sign {
  position: absolute;
  top: 4rem;
  left: calc((100% - var(--lane) - var(--tail) - 1.5rem) / 2 - 3.5rem);
  display: flex;
  justify-content: center;
  width: 7rem;
  margin: 0;
  padding-top: 1rem;
  border-inline: 1px solid #d9d4f5;
}

.sign span {
  margin-bottom: -0.25rem;
  padding: 0.25rem 0.7rem;
  border-radius: 0.2rem;
  background: var(--paper);
  color: var(--ink);
  font: 700 1.05rem var(--font-display);
  white-space: nowrap;
  rotate: -1.5deg;
}

.confetti {
  bottom: 3rem;
  left: 50%;
  width: 0.45rem;
  height: 0.25rem;
  background: oklch(0.85 0.17 var(--angle));
  opacity: 0;
  animation: burst 1.6s cubic-bezier(0.1, 0.7, 0.4, 1);
}

@keyframes burst {
  from { transform: rotate(var(--angle)) translateX(0) rotate(0) }
  from, 60% { opacity: 1 }
  to { transform: rotate(var(--angle)) translateX(var(--reach)) rotate(2turn) }
}
