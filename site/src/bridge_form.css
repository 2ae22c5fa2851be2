.heading { display: flex; flex-wrap: wrap; gap: 0.3rem; align-items: center; justify-content: space-between }
.heading label { margin: 0 }
textarea { min-height: 0; max-height: 7rem; font: 700 1.15rem / 1.3 var(--font-display); word-spacing: 0.2em; resize: none }
textarea::placeholder { font-weight: 400; word-spacing: normal }
.hint.mistake { color: var(--alarm); overflow-wrap: anywhere }
samp { color: var(--paper); font: inherit; white-space: nowrap }
