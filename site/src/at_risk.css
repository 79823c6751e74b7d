.risks { border-color: color-mix(in srgb, var(--destructive) 45%, var(--card)); background: color-mix(in srgb, var(--destructive) 4%, var(--card)); padding-bottom: 0.5rem }
.risks h2 { display: flex; align-items: center; gap: 0.5rem; margin-bottom: 0.25rem; color: var(--destructive) }
.risk { flex-wrap: wrap }
.risk > div { flex: 1 1 16rem }
