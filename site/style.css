@import "stet/look";
@import "./map.css";

/* The green of a road sign. The build works out the page's other colors from it. */
@palette { color: #0b6b47; gray: warm }

.dead-end { display: grid; gap: 1rem; padding: 15vh 1rem; text-align: center }
.junction-picker input { width: 100% }
.junction-picker.is-inline [role=listbox] { max-height: 8.5rem; overflow-y: auto }
.account-link { display: flex; align-items: center; gap: 0.5rem; color: inherit; text-decoration: none }

/* A map or a list with a panel beside it, which goes under it on a phone. */
.main-and-panel { display: grid; grid-template-columns: minmax(0, 1fr) 21rem; gap: 1.25rem; align-items: start }
@media (width < 56rem) { .main-and-panel { grid-template-columns: minmax(0, 1fr) } }

/* Driving. Each turn is a road sign, which keeps its colors in the dark. */
.eyebrow { font-size: 0.75rem; font-weight: 600; letter-spacing: 0.06em; text-transform: uppercase; color: var(--muted-foreground) }
.here h2 { font-size: 1.5rem }
.signs { display: grid; gap: 0.5rem; margin: 0; padding: 0; list-style: none }
.signs button {
  display: grid;
  grid-template-columns: auto 1fr auto;
  gap: 0.75rem;
  align-items: center;
  width: 100%;
  height: auto;
  padding: 0.7rem 0.9rem;
  border: 0;
  border-radius: 0.6rem;
  background: var(--sign);
  box-shadow: inset 0 0 0 3px var(--sign), inset 0 0 0 4.5px #fff;
  color: #fff;
  text-align: start;
  white-space: normal;
}
.signs button:hover { filter: brightness(1.18) }
.signs svg { width: 1.75rem; height: 1.75rem; color: inherit }
.signs strong { display: block; font-size: 1.05rem; overflow-wrap: anywhere }
.signs small { color: #e3f3ea; font-weight: 400 }
.signs .letter { padding: 0.05rem 0.45rem; border-radius: 0.3rem; background: #ffd84d; color: #1c2a22; font-weight: 700 }
@media (width < 40rem) {
  .cab { --gap: 0.6rem; padding: 0; border: 0; background: none; box-shadow: none }
  .here { display: flex; flex-wrap: wrap; gap: 0 0.5rem; align-items: baseline }
  .here h2 { font-size: 1.2rem }
  .here p:last-child { flex-basis: 100% }
  .signs { gap: 0.35rem }
  .signs button { padding-block: 0.45rem; line-height: 1.2 }
}

/* The review */
h1[tabindex] { outline: none }
.verdict { --color: var(--amber); display: flex; gap: 1.25rem; align-items: center; padding: 1rem 1.25rem; border-radius: calc(var(--radius) * 1.5); background: color-mix(in oklab, var(--color) 11%, var(--background)) }
.verdict.is-perfect { --color: var(--right) }
.verdict.is-unfinished { --color: var(--muted-foreground) }
.verdict .score { display: flex; margin: 0; font-size: 2.25rem; font-weight: 700; line-height: 1; color: var(--color) }
.losses { display: grid; gap: 0.25rem; margin: 0.35rem 0 0; padding: 0; list-style: none }
.losses:empty { display: none }
.side-by-side { display: grid; grid-template-columns: repeat(auto-fit, minmax(min(20rem, 100%), 1fr)); gap: 1.5rem; align-items: start }
.route-card { --gap: 0.6rem }
.route-card h2 { display: flex; justify-content: space-between; gap: 1rem }
@media (width < 40rem) { .verdict:has(.losses li) { flex-direction: column; gap: 0.5rem; align-items: start } }

/* Rounds */
.stops li > div, .stop-name { flex: 1; overflow-wrap: anywhere }
.is-behind .stop-number { background: var(--unseen) }
.stops [aria-current] { font-weight: 600 }
.stop-name { margin-inline-start: 0.25rem }
.stop-number { display: inline-grid; flex: none; place-items: center; width: 1.5rem; height: 1.5rem; border-radius: 50%; background: var(--amber); color: var(--map-paper); font-size: 0.75rem; font-weight: 700 }

/* Progress */
@media (width < 56rem) { .panel-first > :last-child { order: -1 } }
.flow > .stats { margin-block: 1.25rem 1.75rem }
.flow > .stats + * { margin-block-start: 0 }
.standing { display: inline-flex; align-items: center; gap: 0.5rem }
.standing-dot { display: inline-grid; flex: none; place-items: center; width: 1.35rem; height: 1.35rem; border-radius: 50%; background: var(--color); color: var(--map-paper); font-size: 0.75rem; font-weight: 700; line-height: 1 }
.standing-bar { display: flex; gap: 2px; min-width: 8rem; height: 0.6rem; overflow: hidden; border-radius: 1rem; background: var(--muted) }
.standing-bar > * { background: var(--color) }
.standing-bar > .is-unseen { background: var(--border) }
.legend { display: grid; gap: 0.6rem; margin: 0; padding: 0; list-style: none }
.legend li { display: grid; grid-template-columns: auto 1fr auto; gap: 0.6rem; align-items: center }
.legend small { display: block; color: var(--muted-foreground) }
.misses { display: grid; gap: 0.35rem; margin: 0; padding: 0; list-style: none; overflow-wrap: anywhere }
.up-next { border-color: var(--primary) }
.up-next .primary, .round-panel .primary { width: 100%; min-height: 2.75rem; font-size: 1rem }

/* An owner's screens */
.known-of { display: inline-flex; gap: 0.75rem; align-items: center; font-variant-numeric: tabular-nums }
.known-of .standing-bar { width: min(11rem, 32vw); min-width: 0 }
.known-of > :last-child { min-width: 4.2em; white-space: nowrap }
.next-journey form { grid-template-columns: 1fr 1fr }
.next-journey form > button { grid-column: 1 / -1 }
.first-steps { display: grid; grid-template-columns: repeat(auto-fit, minmax(min(16rem, 100%), 1fr)); gap: 1rem; padding: 0; list-style: none; counter-reset: step }
.first-steps li::before { content: counter(step); counter-increment: step; display: grid; place-items: center; width: 2rem; height: 2rem; border-radius: 50%; background: var(--muted); font-weight: 700 }
.first-steps .is-done::before { content: "✓"; background: var(--right); color: var(--map-paper) }
.people .badge + .badge { margin-inline-start: 0.25rem }

/* Signing in */
.doorway { padding-block-start: 10vh }
.sign-in { width: 100%; max-width: 24rem; margin-inline: auto }
.sign-in hgroup { text-align: center }
.sign-in hgroup svg { width: 3rem; height: 3rem; margin-inline: auto; color: var(--primary-text) }
.sign-in .primary { width: 100% }
.signed-out { visibility: hidden }
.sign-in-again { width: 26rem; border: 0; background: none; box-shadow: none }
.sign-in-again[open] { display: grid; gap: 1rem }
.sign-in-again > .row { order: -1 }
.sign-in-again::backdrop { background: var(--background) }
