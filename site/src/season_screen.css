.week-points {
  position: relative;
  display: inline-flex;
  align-items: center;
  gap: 0.3rem;
  padding: 0.15rem 0.4rem;
  border-radius: 0.35rem;
  color: inherit;
  text-decoration: none;
  vertical-align: middle;
}

.is-win { background: var(--gold); font-weight: 700 }
