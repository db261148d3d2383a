.stage { display: grid; grid-template-rows: auto minmax(9rem, auto); align-items: center; gap: 0.75rem; padding-block: 1.1rem 1.4rem }
.top { display: flex; flex-wrap: wrap; align-items: center; justify-content: space-between; gap: 0.5rem 1rem; min-height: 2.6rem }
.buttons { --gap: 0.4rem }
.progress { color: var(--gold); font-weight: 700; letter-spacing: 0.08em; text-transform: uppercase; white-space: nowrap }

.reveal { display: grid; grid-template-columns: repeat(auto-fit, minmax(min(22rem, 100%), 1fr)); align-items: center; gap: 1.25rem 2rem }
.drawn { display: flex; align-items: center; gap: clamp(1rem, 2vw, 1.5rem) }
.words { display: grid; gap: 0.5rem; overflow-wrap: anywhere }
.words h2 { font-size: clamp(1.5rem, 3.2vw, 2.4rem); font-weight: 750; line-height: 1.1 }
.words p { font-size: 1.05rem; color: #d3ecdc }

.ball {
  display: grid;
  flex: none;
  place-items: center;
  width: clamp(4rem, 9vw, 7rem);
  aspect-ratio: 1;
  border-radius: 50%;
  color: var(--turf);
  font-size: clamp(1.7rem, 3.6vw, 2.8rem);
  font-weight: 800;
  background: radial-gradient(circle at 35% 30%, white 35%, #b4c6ba);
  box-shadow: 0 0.5rem 1rem #0006;
}

.route { display: grid; gap: 0.4rem; margin: 0; padding: 0; list-style: none }
.route li { display: flex; align-items: center; gap: 0.75rem; margin: 0; color: #d3ecdc; overflow-wrap: anywhere }
.letter { display: grid; flex: none; place-items: center; width: 1.8rem; aspect-ratio: 1; border: 1px dashed; border-radius: 50%; font-size: 0.9rem; font-weight: 700 }
.route .look-ahead { color: var(--gold) }
.route .arrival { color: white; font-size: 1.35rem; font-weight: 750 }
.arrival .letter { border: 0; color: var(--turf); background: var(--gold) }

/* The ball rolls in, then the team is named, and then its group. */
@media (prefers-reduced-motion: no-preference) {
  .reveal .ball { animation: roll-in 0.5s ease-out backwards }
  .reveal .words { animation: appear 0.3s 0.35s backwards }
  .route { animation: appear 0.3s 0.8s backwards }
}

@media print { .stage { display: none } }
