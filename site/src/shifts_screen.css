.week { display: grid; grid-template-columns: repeat(7, minmax(0, 1fr)); gap: 0.375rem }
.week > h2 { grid-column: 1 / -1; display: flex; justify-content: space-between; margin-bottom: 0.125rem; font-size: 0.9375rem }
.week-total { color: var(--muted-foreground); font-weight: 500 }

.day { display: grid; align-content: start; gap: 0.25rem; min-height: 5.5rem; padding: 0.25rem 0.375rem 0.375rem; border: 1px solid var(--border); border-radius: var(--radius); background: var(--card) }
.day.past { background: var(--muted); border-color: transparent }
.day.today { border-color: var(--primary); box-shadow: 0 0 0 1px var(--primary) }
.day-name { display: flex; align-items: center; justify-content: space-between; min-height: 1.75rem; padding-inline-start: 0.125rem; color: var(--muted-foreground); font-size: 0.8125rem }
.today .day-name { color: var(--primary-text); font-weight: 600 }

.shift { display: grid; gap: 0; justify-content: stretch; padding: 0.3125rem 0.5rem; border-radius: 0.375rem; background: color-mix(in srgb, var(--primary) 12%, var(--card)); font-size: 0.8125rem; line-height: 1.35; text-align: start }
.shift:hover { outline: 1px solid var(--primary) }
.shift strong { overflow-wrap: anywhere; white-space: normal }
.shift small { font-size: 0.75rem }
.shift.mine { background: var(--primary); color: var(--primary-foreground) }
.shift.over, .shift.canceled { background: var(--muted); color: var(--muted-foreground) }
.shift.canceled span { text-decoration: line-through }

/* Seven columns don't fit a phone, so there the days that have shifts go one below another. */
@media (max-width: 56rem) {
  .week { grid-template-columns: minmax(0, 1fr) }
  .day { min-height: 0 }
  .day.free { display: none }
}
