.stats { grid-template-columns: repeat(3, 1fr) }
.sheet { display: flex; flex-wrap: wrap; align-items: start; gap: 2rem }
.open { flex: 2 1 36rem; min-width: 0 }
.locked { flex: 1 1 20rem; min-width: 0 }

.locked ul {
  display: grid;
  grid-template-columns: repeat(auto-fill, minmax(min(20rem, 100%), 1fr));
  gap: 0.5rem;
  margin: 0;
  padding: 0;
}
