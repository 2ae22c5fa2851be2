@import "stet/look";

@palette { color: #ffc23c; gray: cool }

:root {
  scroll-behavior: smooth;

  --night: #100e24;
  --panel: #181533;
  --raised: #262248;
  --line: #3b3668;
  --ink: #1a1430;
  --paper: #f7f2e8;
  --dim: #b3add3;
  --crane: #ffc23c;
  --old-key: #7fd6ff;
  --new-key: #ff9ccb;
  --alarm: #ff8a73;
  --font-display: "Avenir Next Condensed", "Bahnschrift", "Roboto Condensed", "Arial Narrow",
    "Liberation Sans Narrow", sans-serif-condensed, sans-serif;
  --font-sans: -apple-system, "Segoe UI", Roboto, "Helvetica Neue", Arial, sans-serif;

  background: var(--night);
}

/* The first tower and its crane are 50rem high with the header, so this fits them to the window. */
@media (width >= 72rem) {
  :root { font-size: clamp(85%, min(2vh, 1.25vw), 125%) }
}

/* The page is always dark, and these give its colors to the look's controls. */
.app {
  --background: var(--night);
  --card: var(--raised);
  --popover: var(--raised);
  --secondary: #353060;
  --muted: var(--raised);
  --accent: var(--line);
  --border: var(--line);
  --muted-foreground: var(--dim);
}

.step { display: grid; grid-template-columns: 100%; gap: 0.55rem }

h2 {
  margin: 0;
  font: 700 1.1rem / 1.2 var(--font-display);
  letter-spacing: 0.04em;
  text-transform: uppercase;
}

.hint { margin: 0; color: var(--dim); font-size: 0.78rem; line-height: 1.35 }
label.inline { display: flex; gap: 0.6rem; align-items: center; white-space: nowrap }
label.inline > :is(select, input) { flex: 1; min-width: 0 }

.floors { gap: 0.3rem; min-height: 0 }
.floors > li { padding: 0.2rem 0.3rem; align-items: center }
.floors > li:has(.selected) { border-color: var(--crane) }

.scene {
  background:
    url(./art/skyline.svg) bottom / 45rem auto repeat-x local,
    url(./art/stars.svg) top / 26rem auto repeat-x local,
    linear-gradient(#12103a, #2c1d5c 40%, #7c3577 72%, #f0826a 96%) local;
}

.mast { background: url(./art/mast.svg) bottom / 100% auto repeat-y }
.jib { background: url(./art/jib.svg) right / auto 100% repeat-x }

/* The transport is along the bottom here. */
@media (width < 72rem) {
  .toasts { --toasts-inset: auto 1rem 4.5rem auto }
}

@media (prefers-reduced-motion: reduce) {
  * { animation: none !important; transition: none !important; scroll-behavior: auto !important }
}
