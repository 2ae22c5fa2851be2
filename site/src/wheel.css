figure { display: grid; gap: 0.4rem; justify-items: center; margin: 0.3rem 0 0 }
svg { width: min(100%, 16rem) }
figcaption { display: grid; gap: 0.3rem; color: var(--paper); text-align: center }
strong { font: 700 1.15rem var(--font-display) }
.old { color: var(--old-key) }
.new { color: var(--new-key) }

.arc { fill: none; stroke: currentColor; stroke-width: 5; stroke-linecap: round }
polygon { fill: #fff3c922; stroke: #fff3c9; stroke-width: 1.5 }

.note:not(.old, .new) { color: #8d87b5 }
.note.old.new { color: var(--crane) }
.note circle { fill: var(--raised); transition: fill 0.15s }
.note text { fill: currentColor; font: 700 13px var(--font-display); text-anchor: middle }
.sounding circle { fill: currentColor }
.sounding text { fill: var(--ink) }
