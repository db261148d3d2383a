@import "stet/look";

@palette { color: #15703f }

:root { --radius: 0.7rem; --gold: #ffd45e; --turf: #0d4a2b; --turf-light: #105432 }

/* A mown pitch, for the banner and the stage. */
.pitch {
  padding: clamp(1.25rem, 3vw, 2rem);
  border-radius: calc(var(--radius) * 1.5);
  color: white;
  background: repeating-linear-gradient(90deg, var(--turf) 0 4.5rem, var(--turf-light) 4.5rem 9rem);
}

.pitch :is(h1, h2, p) { margin: 0 }

.narrow-page { width: 100%; max-width: 30rem; margin-inline: auto }
.person { flex-basis: 18rem }
.sign-in { width: 100%; max-width: 24rem; margin-inline: auto }
.signed-out { visibility: hidden }
.sign-in-again { width: 26rem; border: 0; background: none; box-shadow: none }
.sign-in-again[open] { display: grid; gap: 1rem }
.sign-in-again > .row { order: -1 }
.sign-in-again::backdrop { background: var(--background) }
fieldset[name=code] { display: contents }

.checklist { --gap: 0.5rem }
p.alert { max-width: none }
[role=tabpanel] > h2 { margin-bottom: 0 }

/* A name, or a link in a notice, may be wider than a phone. */
hgroup, .alert, .badge.region { overflow-wrap: anywhere }
.badge.region { max-width: 100%; height: auto; white-space: normal }

/* The groups and the pots. */
.tiles { display: grid; grid-template-columns: repeat(auto-fit, minmax(min(15rem, 100%), 1fr)); gap: 0.75rem }

.team { display: flex; flex: 1; align-items: center; gap: 0.5rem; min-width: 0 }
.team .name { flex: 1; font-weight: 550; line-height: 1.25; overflow-wrap: anywhere }
.team .star { display: flex; color: var(--primary-text) }
.team .star svg { fill: currentColor }
.team .region { max-width: 45% }

.pitch .gold { min-height: 2.6rem; padding-inline: 1.4rem; border: 0; color: #2b2200; background: var(--gold); font-size: 1rem; font-weight: 700 }
.pitch .gold:hover { background: #ffe08a }
.pitch .chalk { border: 0; color: white; background: #fff3 }
.pitch .chalk:hover { background: #fff4 }
.pitch :disabled { opacity: 0.45 }
.pitch :focus-visible { outline-color: white }

@keyframes appear { from { opacity: 0 } }
@keyframes roll-in { from { opacity: 0; transform: translateX(-1.5rem) rotate(-270deg) scale(0.4) } }
