.banner { display: grid; grid-template-columns: repeat(auto-fit, minmax(min(20rem, 100%), 1fr)); gap: 1.5rem 3rem; align-items: center }
.banner h1 { font-size: clamp(1.7rem, 4vw, 2.75rem); line-height: 1.1; font-weight: 750 }
.banner ol { display: grid; gap: 0.6rem; margin: 0; font-size: 1.05rem }
.banner li::marker { color: var(--gold); font-weight: 700 }

.tournaments { display: grid; grid-template-columns: repeat(auto-fill, minmax(min(19rem, 100%), 1fr)); gap: 1rem; padding: 0; list-style: none }
.tournaments li { position: relative; display: grid; grid-template-rows: auto 1fr; gap: 0.5rem; margin: 0; overflow-wrap: anywhere }
.tournaments li:hover { border-color: var(--primary) }
.tournaments h3 { flex: 1; font-size: 1.1rem }
.tournaments progress { width: 100% }

/* The title's link covers its whole card. */
.tournaments a { color: inherit; text-decoration: none }
.tournaments a::after { content: ""; position: absolute; inset: 0 }
