.office { display: flex; gap: 0.1rem; align-items: center; margin-right: auto }
