.team-mark {
  display: inline-grid;
  flex: none;
  place-items: center;
  width: 2.4rem;
  height: 1.6rem;
  border-radius: 0.35rem;
  color: white;
  font-size: 0.7rem;
  font-weight: 800;
  letter-spacing: 0.03em;
}
