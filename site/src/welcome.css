.welcome { display: grid; gap: 1rem; justify-content: start; padding-block: 1.75rem }
.welcome ol { display: grid; gap: 0.6rem; margin: 0; padding: 0 }
.welcome li { display: flex; align-items: center; gap: 0.75rem; margin: 0 }
.confidence { background: white; color: #11532f }
