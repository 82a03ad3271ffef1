.player { display: flex; align-items: center; gap: 0.5rem }
.rank { min-width: 1.2rem; color: var(--muted-foreground); font-weight: 700; text-align: end }

/* A name wraps, so that a phone still has room for its points and its guess. */
.player-name {
  flex: none;
  width: max-content;
  max-width: min(14rem, 32vw);
  font-weight: 600;
  line-height: 1.25;
  overflow-wrap: anywhere;
  white-space: normal;
}
