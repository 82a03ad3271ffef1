.player { display: flex; align-items: center; gap: 0.5rem }
.rank { min-width: 1.2rem; color: var(--muted-foreground); font-weight: 700; text-align: end }
.player-name { max-width: min(14rem, 24vw); overflow: hidden; font-weight: 600; text-overflow: ellipsis }
