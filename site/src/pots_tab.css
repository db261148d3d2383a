.card { display: grid; gap: 0.6rem; padding: 0.9rem }
.pot { grid-template-rows: auto 1fr }
.choice { flex: 1; column-gap: 1.5rem }
.choice :global(.team) { flex: 0 1 20rem }
.card :is(h3, p) { margin: 0 }
