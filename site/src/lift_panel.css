header { display: flex; align-items: center; justify-content: space-between; margin-block: -0.25rem }

.journey { margin: 0; line-height: 1.25 }
.journey strong { font: 700 1.5rem var(--font-display) }
.journey small { display: block; color: var(--dim) }
.old { color: var(--old-key) }
.new { color: var(--new-key) }

.choices { display: flex; flex-wrap: wrap; gap: 0.3rem }
.choices button { flex: 1 1 auto; padding-inline: 0.5rem }
.choices [aria-pressed="true"] { border-color: var(--crane); background: #ffc23c26; color: var(--crane) }
.fields { display: grid; grid-template-columns: minmax(0, 1fr) auto; gap: 0.6rem }
.pedal { display: flex; flex-wrap: wrap; gap: 0 0.6rem; align-items: center; justify-content: space-between }
.pedal input { flex: none }

.verdict {
  display: grid;
  gap: 0.5rem;
  padding: 0.6rem 0.7rem;
  border-radius: 0.4rem;
  background: var(--raised);
}

.verdict p { margin: 0; font-size: 0.82rem; line-height: 1.4 }
.verdict.stuck { background: #ff8a7322; color: #ffc9be }
