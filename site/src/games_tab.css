.games > li { flex-wrap: wrap; align-items: center; gap: 0.5rem 0.75rem }
.games > li > * { align-self: center }
.games > li > div { flex: 1 1 11rem; min-width: 0; overflow-wrap: anywhere }
.marks { display: flex; gap: 0.25rem }
.segmented { max-width: 100% }
.segmented > button { flex: 0 1 auto; min-width: 6.5rem; padding-block: 0.25rem }
.segmented > [aria-pressed=true] { background: var(--primary); color: var(--primary-foreground) }

/* The menu keeps its place beside the game, and the badges and results go underneath. */
@media (width < 40rem) {
  .games > li { display: grid; grid-template-columns: auto minmax(0, 1fr) auto }
  .games > li > :global(button) { grid-area: 1 / 3 }
  .games .badge { grid-column: 2; justify-self: start }
  .segmented { display: grid; grid-column: 1 / -1; grid-template-columns: 1fr 1fr auto; width: 100% }
  .segmented > button { min-width: 0; padding-inline: 0.4rem }
}
