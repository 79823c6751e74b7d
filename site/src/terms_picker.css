.grades { display: grid; grid-template-columns: repeat(auto-fit, minmax(9.5rem, 1fr)); gap: 0.5rem }
.choice { display: grid; grid-template-rows: auto 1fr auto; justify-content: stretch; align-items: start; gap: 0.375rem; padding: 0.75rem; border: 1px solid var(--border); border-radius: var(--radius); background: var(--card); text-align: start; white-space: normal }
.choice:hover { border-color: var(--primary) }
.choice[aria-pressed=true] { border-color: var(--primary); box-shadow: 0 0 0 1px var(--primary); background: color-mix(in srgb, var(--primary) 6%, var(--card)) }
.choice strong { display: flex; align-items: center; gap: 0.5rem }
.choice small { color: var(--muted-foreground) }
.earliest { color: var(--primary-text); font-weight: 600 }
.earliest.none { color: var(--muted-foreground) }

.calendar { display: grid; grid-template-columns: repeat(7, minmax(0, 1fr)); gap: 0.25rem; text-align: center }
.calendar > small { color: var(--muted-foreground) }
.date { display: grid; place-items: center; height: 2.125rem; border-radius: 0.375rem; font-size: 0.875rem; white-space: nowrap }
.date b { font-size: 0.8125rem }
.open-day { background: color-mix(in srgb, var(--primary) 12%, var(--card)) }
.open-day:hover { outline: 1px solid var(--primary) }
.open-day[aria-pressed=true] { background: var(--primary); color: var(--primary-foreground) }

@media (max-width: 34rem) {
  .grades { grid-template-columns: minmax(0, 1fr) }
  .choice { grid-template: auto auto / 1fr auto; align-items: center }
  .choice small { grid-area: 2 / 1 / auto / -1 }
}
