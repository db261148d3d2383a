.group { overflow: hidden; border: 1px solid var(--border); border-radius: var(--radius); background: var(--card); break-inside: avoid }
h2 { margin: 0; padding: 0.55rem 0.8rem; color: var(--primary-text); background: color-mix(in srgb, var(--primary) 10%, var(--card)) }
ol { margin: 0; padding: 0; list-style: none }
li { display: flex; align-items: center; min-height: 2.75rem; margin: 0; padding: 0.25rem 0.8rem; border-top: 1px solid var(--border) }
.latest { background: color-mix(in srgb, var(--gold) 30%, var(--card)) }

/* It's hatched, so that it looks like neither a team nor a slot that's waiting for one. */
.bye { gap: 0.5rem; font-style: italic; background: repeating-linear-gradient(135deg, transparent 0 0.4rem, var(--muted) 0.4rem 0.8rem) }

/* This waits for the stage to name the group. */
@media (prefers-reduced-motion: no-preference) {
  .latest { animation: appear 0.3s 0.8s backwards }
}
