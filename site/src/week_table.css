.guess { display: inline-grid; line-height: 1.15; vertical-align: middle; white-space: nowrap }

.reach { display: inline-flex; align-items: center; gap: 0.5rem }
.reachable { min-width: 1.8rem }
.bar { position: relative; width: 6rem; height: 0.5rem; border-radius: 1rem; background: var(--border) }
.bar > span { position: absolute; inset-block: 0; inset-inline-start: 0; border-radius: inherit }
.hoped { background: color-mix(in srgb, var(--primary-text) 40%, var(--card)) }
.banked { background: var(--primary-text) }

.pick {
  position: relative;
  display: flex;
  justify-content: space-between;
  gap: 0.4rem;
  width: max-content;
  min-width: 4.6rem;
  padding: 0.2rem 0.45rem;
  border-radius: 0.35rem;
  background: color-mix(in srgb, var(--verdict) 12%, var(--card));
  color: var(--verdict);
  font-size: 0.8rem;
}

.pick.is-wrong b { text-decoration: line-through }
