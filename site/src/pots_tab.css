.card { display: grid; gap: 0.6rem; padding: 0.9rem }
.pot { grid-template-rows: auto minmax(3rem, 1fr) }
.choice { flex: 1 }
.choice .team { min-width: 14rem }
