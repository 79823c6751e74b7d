.chart { --promised: light-dark(#c2570c, #fbad5c) }
.chart h2 { flex: 1 0 auto }
.readout { color: var(--muted-foreground); font-variant-numeric: tabular-nums }

.plot { position: relative; height: 15rem; margin: 0.5rem 0.5rem 1.75rem 1.75rem }
.gridline { position: absolute; inset-inline: 0; border-top: 1px solid var(--border) }
.tick, .day-label { position: absolute; color: var(--muted-foreground); font-size: 0.75rem; white-space: nowrap }
.tick { right: calc(100% + 0.5rem); translate: 0 -50% }
.day-label { top: calc(100% + 0.375rem); left: 50%; translate: -50% 0 }

.days { position: absolute; inset: 0; display: flex }
.column { position: relative; display: flex; flex: 1; flex-direction: column; justify-content: end; min-width: 0 }
.column.pointed { background: color-mix(in srgb, var(--foreground) 7%, transparent) }
.bar { flex: none; margin-inline: 9%; background: var(--grade) }

.promised { position: absolute; inset: auto 0 0; z-index: 1; pointer-events: none }
.promised::before, .riser { content: ""; position: absolute; top: -1.5px; left: -1.5px; background: var(--promised) }
.promised::before { right: -1.5px; height: 3px; box-shadow: 0 1px var(--card), 0 -1px var(--card) }
.riser { width: 3px }
.flag { position: absolute; top: 0; left: 50%; z-index: 2; display: grid; place-items: center; min-width: 1.25rem; height: 1.25rem; border: 2px solid var(--card); border-radius: 1rem; background: var(--destructive); color: var(--card); font-size: 0.6875rem; font-weight: 700; line-height: 1; translate: -50% -50% }
.promised:has(.flag) { z-index: 2 }

.legend { display: flex; flex-wrap: wrap; gap: 0.25rem 1rem; color: var(--muted-foreground); font-size: 0.8125rem }
.legend span { display: flex; align-items: center; gap: 0.375rem }
.swatch { width: 0.75rem; height: 0.75rem; border-radius: 0.1875rem; background: var(--grade) }
.swatch.line { width: 1rem; height: 3px; background: var(--promised) }
.swatch.dot { border-radius: 50%; background: var(--destructive) }

@media (max-width: 56rem) {
  .plot { height: 11rem }
  .day-label.minor, .day-label.odd-week { display: none }
}
