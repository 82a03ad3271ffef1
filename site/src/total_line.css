.total-line { gap: 0.5rem 0.75rem }
.total-line > p { overflow-wrap: anywhere }
.trial { display: flex; align-items: center; gap: 0.5rem }
.trial > input { width: 5.5rem; text-align: center }
.trial-error { flex-basis: 100%; text-align: end }
