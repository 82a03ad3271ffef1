.games > li { flex-wrap: wrap; align-items: center; gap: 0.5rem 0.75rem }
.games > li > * { align-self: center }
.games > li > div { min-width: 11rem }
.marks { display: flex; gap: 0.25rem }
.segmented > button { min-width: 6.5rem }
.segmented > [aria-pressed=true] { background: var(--primary); color: var(--primary-foreground) }
