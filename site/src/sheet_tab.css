.stats { grid-template-columns: repeat(3, 1fr); gap: 0.5rem }
.stats > div { padding: 0.6rem 0.8rem; border: 0; border-radius: var(--radius); background: var(--muted) }
.stats dd { font-size: clamp(1.15rem, 4vw, 1.6rem); white-space: nowrap }

.sheet { display: flex; flex-wrap: wrap; align-items: start; gap: 2rem }
.open { flex: 2 1 36rem; min-width: 0 }
.locked { flex: 1 1 20rem; min-width: 0 }

.locked ul {
  display: grid;
  grid-template-columns: repeat(auto-fill, minmax(min(20rem, 100%), 1fr));
  gap: 0.5rem;
  margin: 0;
  padding: 0;
}
