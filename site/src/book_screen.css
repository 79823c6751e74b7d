.booking { display: grid; gap: 1rem; align-items: start }

@media (min-width: 72rem) {
  .booking { grid-template-columns: minmax(0, 3fr) minmax(0, 2fr) }
}

.how-many input { width: 6rem }
.stale { opacity: 0.5 }
