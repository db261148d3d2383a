.unsaved { display: flex; flex-wrap: wrap; align-items: center; justify-content: space-between; gap: 0.5rem 1rem; padding: 0.6rem 0.8rem; border: 1px solid var(--gold); border-radius: var(--radius) }
.unsaved strong { color: var(--gold) }
.unsaved .row { --gap: 0.4rem }
