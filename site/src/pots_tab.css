.card { display: grid; gap: 0.6rem; padding: 0.9rem }
.pot { grid-template-rows: auto 1fr }
.choice { flex: 1 }
.choice .team { flex: 0 1 20rem; margin-inline-end: 1rem }
.card :is(h3, p) { margin: 0 }
