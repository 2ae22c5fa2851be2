.tower {
  --side: clamp(4.4rem, 17cqi, 6.2rem);
  display: flex;
  flex-direction: column-reverse;
  margin: 0;
  padding: 0;
  list-style: none;
  line-height: 1.15;
}

li {
  --wall: oklch(0.44 0.09 var(--hue));
  --trim: oklch(0.72 0.12 var(--hue));
  display: grid;
  grid-template: 100% / 100%;
  margin: 0;
  scroll-margin-block: 12rem 8rem;
}

.storey, .span { display: grid; grid-template-columns: var(--side) minmax(0, 1fr) }

.storey {
  padding: 0.3rem 0.5rem 0.3rem 0;
  border-block: 0.2rem solid var(--trim);
  border-radius: 0.15rem;
  background: linear-gradient(100deg, #fff1, #0003), var(--wall);
  box-shadow: 0 0.3rem 0.8rem #0005;
}

.plaque { display: grid; place-content: center; text-align: center; color: #fff }
.plaque strong { font: 700 clamp(0.95rem, 3.4cqi, 1.2rem) / 1.15 var(--font-display) }
.plaque small, .roof small { color: #fffd; font-size: 0.68rem; white-space: nowrap }

.roof {
  display: grid;
  grid-template-columns: auto 4.5rem;
  gap: 0.6rem;
  justify-self: center;
  padding: 0.35rem 0.6rem 0.25rem 0.8rem;
  border-top: 0.2rem solid var(--trim);
  border-radius: 0.8rem 0.8rem 0 0;
  background: var(--wall);
}

.roof small { align-self: center }

.windows {
  display: grid;
  grid-template-columns: repeat(var(--columns), minmax(0, 1fr));
  gap: 0.25rem;
}

/* A chord's box is a container, so that a long name can shrink to fit it. */
.window, .crate {
  container-type: inline-size;
  display: grid;
  min-height: 0;
  padding: 0;
  text-align: center;
  white-space: nowrap;
  cursor: pointer;
  transition: background 0.25s, box-shadow 0.25s, translate 0.15s;
}

.name { font: 700 min(1.25rem, 175cqi / (var(--letters) + 0.6)) / 1.1 var(--font-display) }

.window {
  grid-column: span var(--beats);
  place-content: center;
  border-radius: 0.5rem 0.5rem 0.1rem 0.1rem;
  background: #120e2bcc;
  color: var(--paper);
}

.window:hover { background: #120e2b88 }

.span {
  grid-template-rows: minmax(0, 1fr);
  margin-inline: 0.25rem;
  padding: 0.3rem 0.2rem 0.3rem 0;
  border-inline: 0.2rem solid #7d76ad;
  background:
    repeating-linear-gradient(50deg, #0000 0 2.2rem, #7d76ad30 0 2.35rem),
    repeating-linear-gradient(-50deg, #0000 0 2.2rem, #7d76ad30 0 2.35rem),
    #120e2bd9;
}

.span.selected { border-color: var(--crane) }
.legend, .crate { display: grid; grid-template: 1.25rem 1fr 1.25rem / 100%; gap: 0.1rem }

/* The keys' names give up some of their room to the marks between them. */
.legend {
  grid-template-rows: minmax(min-content, 1.25rem) 1fr minmax(min-content, 1.25rem);
  place-items: center;
  padding: 0;
  font-size: 0.75rem;
}

.legend .old, .legend .new { color: var(--tone); font-weight: 700 }
.old { --tone: var(--old-key) }
.new { --tone: var(--new-key) }
.manner { display: grid; gap: 0.2rem; justify-items: center; color: var(--paper) }

.mark {
  padding: 0.1rem 0.3rem;
  border-radius: 0.15rem;
  background: var(--alarm);
  color: var(--ink);
  text-align: center;
  rotate: -4deg;
}

.mark.unused { max-width: 4.2rem; background: var(--dim) }

.crates { display: flex; gap: 0.25rem }

.crate {
  flex: var(--beats) 1 0;
  place-items: stretch;
  min-width: 22%;
  animation: lower 0.5s cubic-bezier(0.3, 1.4, 0.6, 1);
}

.stacked { flex-wrap: wrap; row-gap: 0.6rem }
.stacked .crate { flex-basis: 30% }

.load {
  grid-row: 2;
  display: grid;
  place-content: center;
  border-radius: 0.2rem;
  background: #49437c;
  box-shadow: inset 0 0 0 0.12rem #fff2;
  color: var(--paper);
}

.crate:hover .load { filter: brightness(1.15) }
.pivot .load { background: var(--crane); color: var(--ink) }
.purpose { font-size: min(0.68rem, 21cqi) }
.pivot .purpose { font-weight: 700 }

.numeral {
  color: var(--tone);
  border-radius: 0.2rem;
  background: color-mix(in srgb, var(--tone) 24%, var(--ink));
  font: 700 min(0.9rem, 190cqi / var(--letters)) / 1.25rem "Times New Roman", serif;
}

.numeral.outside { background: none; font-weight: 400 }

.window.lit, .lit .load { box-shadow: 0 0 1.4rem 0.15rem #ffe9a899; color: var(--ink) }
.window.lit, .lit:not(.pivot) .load { background: #fff3c9; transition: none }
.lit .load { outline: 0.15rem solid #fff }

@keyframes lower {
  from { translate: 0 -1.5rem; opacity: 0 }
}
