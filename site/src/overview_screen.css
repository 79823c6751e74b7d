.waiting-totals { --gap: 0.5rem 1.5rem }
.waiting-totals > * { margin: 0 }
