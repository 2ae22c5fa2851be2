.chorus { min-height: 0; max-height: 9rem; font: 700 1.4rem / 1.3 var(--font-display); word-spacing: 0.3em; resize: none }
.hint.mistake { color: var(--alarm); overflow-wrap: anywhere }
samp { color: var(--paper); font: inherit; white-space: nowrap }
