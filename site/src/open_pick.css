.open-pick {
  display: grid;
  flex: 1;
  grid-template-columns: auto minmax(0, 1fr) auto minmax(0, 1fr) 9.5rem;
  align-items: center;
  gap: 0.15rem 0.5rem;
  min-width: 0;
}

.team { align-self: stretch; justify-content: start; padding: 0.25rem 0.4rem; border-color: var(--border); box-shadow: none; text-align: start }
.kickoff { text-align: end }
.option-number { flex: none; min-width: 1.5rem; text-align: end }

.team[aria-pressed=true] {
  border-color: var(--primary-text);
  background: color-mix(in srgb, var(--primary) 16%, var(--card));
  box-shadow: 0 0 0 1px var(--primary-text);
  font-weight: 700;
}

@media (width < 40rem) {
  .open-pick { grid-template-columns: auto minmax(0, 1fr) auto minmax(0, 1fr); column-gap: 0.3rem }
  .open-pick :global(.confidence) { grid-row: span 2 }
  .open-pick :global(.team-mark) { display: none }
  .team { justify-content: center; padding-inline: 0.2rem; text-align: center }
  .kickoff { grid-column: 2 / -1; text-align: center }
}
