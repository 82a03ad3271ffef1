.guess-card { gap: 0.5rem 0.75rem; padding: 0.75rem 1rem }
.guess-card > hgroup { flex: 1 1 16rem; overflow-wrap: anywhere }
.guess-card h2 { font-size: 1.05rem }
.guess-field > input { width: 5.5rem; font-weight: 700; text-align: center }
.guess-field > span { min-width: 6.5rem }
.guess-card > small { flex-basis: 100% }
