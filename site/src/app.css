.app { display: grid; grid-template: auto minmax(0, 1fr) / 100%; height: 100dvh; color: var(--paper) }

header {
  display: flex;
  flex-wrap: wrap;
  gap: 0.6rem 1.5rem;
  align-items: center;
  justify-content: space-between;
  padding: 0.6rem 1rem;
  border-bottom: 0.3rem solid;
  border-image: repeating-linear-gradient(-45deg, var(--crane) 0 10px, var(--ink) 0 20px) 5;
  background: var(--night);
}

h1 {
  margin: 0;
  color: var(--crane);
  font: 700 1.6rem / 1.1 var(--font-display);
  letter-spacing: 0.02em;
  text-transform: uppercase;
}

hgroup p { margin: 0; color: var(--dim); font-size: 0.8rem }
main { display: grid; grid-template: minmax(0, 1fr) / 19.5rem minmax(0, 1fr) 19.5rem }

.panel {
  position: relative;
  display: grid;
  grid-template-columns: 100%;
  gap: 1.25rem;
  align-content: start;
  padding: 1rem;
  overflow-y: auto;
  background: var(--panel);
}

/* The reversed column makes a tall tower start out scrolled to its ground floor. */
.scene { display: flex; flex-direction: column-reverse; overflow: hidden auto; scroll-behavior: smooth }
.scene::before { content: ""; flex: 0 0 1.25rem; border-top: 0.2rem solid #4b3a6b; background: #1b1433 }

/* The band rises in the lane, between the tower and the mast. The tail is what's beyond the mast. */
.site {
  --lane: clamp(3.75rem, 9.5vw, 8.5rem);
  --tail: 2rem;
  container-type: inline-size;
  position: relative;
  flex: none;
  width: min(100% - 1rem, 48rem);
  padding: 8.5rem calc(var(--lane) + 1.5rem + var(--tail)) 0 0.5rem;
  margin-inline: auto;
}

@media (width < 72rem) {
  .app { height: auto; padding-bottom: 4rem }
  main { grid-template: auto auto / repeat(2, minmax(0, 1fr)) }
  .scene { grid-area: 1 / 1 / 2 / -1 }
}

@media (width < 40rem) {
  main { grid-template: none / 100% }
  .site { --tail: 0rem; width: calc(100% - 0.5rem); padding-left: 0 }
}
