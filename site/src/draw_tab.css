.columns { --gap: 2.5rem; --column-width: 20rem; margin-top: 0.75rem }
.replay { --gap: 0.4rem }
