/* It stays in view, so that nobody takes a what-if for the real table. */
.what-if {
  position: fixed;
  inset: auto 1rem 4.5rem;
  z-index: 5;
  align-items: center;
  max-width: 24rem;
  margin-inline: auto;
  background: var(--gold);
  box-shadow: 0 4px 16px #0003;
}

.tiles { margin-top: 0.75rem }
