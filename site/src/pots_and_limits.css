.bowl { display: grid; align-content: start; gap: 0.5rem; padding: 0.8rem; border-radius: var(--radius); background: color-mix(in srgb, var(--muted) 60%, var(--background)) }
.bowl h3 { color: var(--muted-foreground) }
