.office { display: flex; gap: 0.1rem; align-items: center; margin-right: auto }
.title { max-width: min(26rem, 75vw); white-space: normal; overflow-wrap: anywhere }
