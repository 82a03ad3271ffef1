.week-card { display: grid; gap: 0.2rem; height: 100%; color: inherit; text-decoration: none }
.week-card:hover { border-color: var(--primary-text) }
.week-card b { font-size: 1.1rem }
.week-foot { margin-top: 0.5rem }
.earned { color: var(--primary-text); font-weight: 700 }
