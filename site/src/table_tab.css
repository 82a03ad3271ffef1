/* It stays in view, so that nobody takes a what-if for the real table. */
.what-if {
  position: fixed;
  inset: 4rem 1rem auto;
  z-index: 5;
  align-items: center;
  max-width: 32rem;
  margin-inline: auto;
  background: var(--gold);
  box-shadow: 0 4px 16px #0003;
}
