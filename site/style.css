@import "stet/look";
@import "./map.css";

/* The green of a road sign. The build works out the page's other colors from it. */
@palette { color: #0b6b47; gray: warm }

.account-link { display: flex; align-items: center; gap: 0.5rem; color: inherit; text-decoration: none }

/* A map with a panel beside it, which goes under it on a phone. */
.map-and-panel { display: grid; grid-template-columns: minmax(0, 1fr) 21rem; gap: 1.25rem; align-items: start }
@media (width < 56rem) { .map-and-panel { grid-template-columns: minmax(0, 1fr) } }

/* Signing in */
.doorway { padding-block-start: 10vh }
.sign-in { width: 100%; max-width: 24rem; margin-inline: auto }
.sign-in hgroup { text-align: center }
.sign-in hgroup svg { width: 3rem; height: 3rem; margin-inline: auto; color: var(--primary-text) }
.signed-out { visibility: hidden }
.sign-in-again { width: 26rem; border: 0; background: none; box-shadow: none }
.sign-in-again[open] { display: grid; gap: 1rem }
.sign-in-again > .row { order: -1 }
.sign-in-again::backdrop { background: var(--background) }
