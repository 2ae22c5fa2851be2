.office { display: flex; gap: 0.1rem; align-items: center; margin-right: auto }
.title { max-width: min(26rem, 65vw); white-space: normal; overflow-wrap: anywhere }
.song { display: grid; grid-template-columns: minmax(0, 1fr) auto; gap: 0.25rem }
