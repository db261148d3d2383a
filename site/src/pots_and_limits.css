.bowl { display: grid; align-content: start; gap: 0.5rem; padding: 0.8rem; border-radius: var(--radius); background: color-mix(in srgb, var(--muted) 60%, var(--background)) }
.bowl h3 { margin: 0; color: var(--muted-foreground) }
.waiting { margin-top: 0.75rem; padding-top: 0; border-top: 0 }
