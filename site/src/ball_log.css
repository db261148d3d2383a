ol { margin: 0; padding: 0; list-style: none }
li { display: flex; align-items: start; gap: 0.8rem; margin: 0; padding-block: 0.7rem; break-inside: avoid }
li + li { border-top: 1px solid var(--border) }

a { display: grid; flex: none; place-items: center; width: 2rem; aspect-ratio: 1; border: 1px solid var(--border); border-radius: 50%; font-weight: 700; text-decoration: none }
a:hover { border-color: var(--primary) }

.story { display: grid; flex: 1; gap: 0.2rem; overflow-wrap: anywhere }
.story p { margin: 0; color: var(--muted-foreground) }
.story .look-ahead { padding: 0.3rem 0.6rem; border-radius: 0.4rem; color: var(--foreground); background: color-mix(in srgb, var(--gold) 22%, var(--card)) }
