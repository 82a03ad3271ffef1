.game-card { display: grid; gap: 0.3rem; padding: 0.6rem }
.game-status { padding-inline: 0.4rem; overflow-wrap: anywhere }

.backing {
  display: flex;
  align-items: center;
  gap: 0.5rem;
  width: 100%;
  min-width: 0;
  min-height: 2.25rem;
  padding: 0.25rem 0.4rem;
  border-radius: var(--radius);
}

.backing > b { flex: 1; text-align: start }
.backing.is-right { background: color-mix(in srgb, var(--verdict) 12%, var(--card)) }
.backing[aria-pressed=true] { background: var(--gold); box-shadow: 0 0 0 1px #b98900 }
.stake { flex: none }
