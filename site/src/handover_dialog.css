.shelf { display: grid; gap: 0.375rem; max-height: 20rem; overflow: auto }
.shelf label { display: flex; align-items: center; gap: 0.625rem; padding: 0.625rem 0.75rem; border: 1px solid var(--border); border-radius: var(--radius); cursor: pointer }
.shelf label:has(:checked) { border-color: var(--primary); background: color-mix(in srgb, var(--primary) 6%, var(--card)) }
.shelf strong { white-space: nowrap }
