/* Drawings of the map. Sizes inside one are in the map's own units, of which it's 1,000 wide. */
:root {
  --land: light-dark(#edf0e1, #1b231d);
  --verge: light-dark(#b9b9a3, #0d110e);
  --tarmac: light-dark(#ffffff, #59635b);
  --map-ink: light-dark(#24302a, #e9eee6);
  --map-paper: light-dark(#ffffff, #121713);
  --faint: light-dark(#a3a896, #6c776e);
  --unseen: light-dark(#757b6d, #939d94);
  --sign: #0b6b47;
  --hers: light-dark(#1f63d6, #6ea8ff);
  --right: light-dark(#14804f, #4cc98b);
  --wrong: light-dark(#cf2f25, #ff7d70);
  --amber: light-dark(#b86e00, #f2b233);
}

.sheet {
  position: relative;
  container-type: inline-size;
  overflow: hidden;
  border: 1px solid var(--border);
  border-radius: calc(var(--radius) * 1.5);
  background: var(--land);
}
.sheet .zoomable-frame { background: none }
.sheet .north { position: absolute; top: 0.5rem; left: 0.75rem; font-size: 0.75rem; font-weight: 600; color: var(--muted-foreground); pointer-events: none }

/* --mark enlarges names and lines on a small sheet, and takes back most of a zoom. marks.stet allows for these sizes. */
.sheet svg[data-map] { --enlarge: 1.1; --mark: calc(var(--enlarge) / var(--zoom, 1)); display: block; width: 100%; height: auto; user-select: none }
@container (width < 44rem) { .sheet svg[data-map] { --enlarge: 1.45 } }
@container (width < 28rem) { .sheet svg[data-map] { --enlarge: 1.8 } }
/* The zoom buttons would hide a junction or its name, so they get a strip of their own. */
.sheet .zoomable { padding-block-end: 2.75rem }
.mark { scale: var(--mark) }
.sheet text { dominant-baseline: central; fill: var(--map-ink); font-weight: 600 }
.lane path, .route path { fill: none; stroke-linecap: round; stroke-linejoin: round }

.lane .reach { stroke: transparent; stroke-width: calc(24px * var(--mark)) }
.lane .verge { stroke: var(--verge); stroke-width: calc(12px * var(--mark)) }
.lane .tarmac { stroke: var(--tarmac); stroke-width: calc(9px * var(--mark)) }
.lane.closed .verge { stroke: none }
.lane.closed .tarmac { stroke: var(--wrong); stroke-width: calc(3px * var(--mark)); stroke-dasharray: 4 12 }
.lane.selected .verge, .lane.pickable:hover .verge { stroke: var(--hers); stroke-width: calc(15px * var(--mark)) }
.arrow { stroke: var(--map-ink); stroke-width: 2.4 }
.lane-name { display: none }
.is-close .lane-name, .lane:is(.selected, .pickable:hover) .lane-name { display: inline }
.lane-name text { font-size: 13px; font-style: italic; text-anchor: middle }
.lane-name text, .junction .name { paint-order: stroke; stroke: var(--land); stroke-width: 5; stroke-linejoin: round }
.lane-badge rect { fill: var(--map-paper); stroke: var(--verge) }
.lane-badge text { font-size: 13px; text-anchor: middle }

.junction { --color: var(--map-ink); outline: none }
.junction .halo { fill: var(--color); fill-opacity: 0 }
.junction .dot { fill: var(--color); stroke: var(--map-paper); stroke-width: 3 }
.junction .sign { fill: var(--map-paper); font-size: 14px; font-weight: 700; text-anchor: middle }
.junction .name { font-size: 15px; text-anchor: middle }
.junction.selected { --color: var(--hers) }
.junction:is(.selected, .pickable:hover, :focus-visible) .halo { fill-opacity: 0.22 }
.junction:focus-visible .halo { stroke: var(--color); stroke-width: 2 }
.pickable { cursor: pointer }
.placing { cursor: crosshair }
.placing > :not(.junction.pickable) { pointer-events: none }

.route { --color: var(--hers) }
.route .line { stroke: var(--color); stroke-width: calc(11px * var(--mark)) }
.route .arrow { stroke: var(--map-paper) }

/* While she drives, the turns on offer look like the signs that she chooses from. */
.route.on-offer { --color: var(--sign) }
.route.on-offer .line { stroke-width: calc(4px * var(--mark)); stroke-dasharray: 1 calc(9px * var(--mark)); stroke: var(--right) }
.route.on-offer.considered .line { stroke-width: calc(8px * var(--mark)); stroke-dasharray: none }
.route.on-offer .arrow { display: none }
.turn-letter .mark { scale: calc(1.25 * var(--mark)) }
.turn-letter rect { fill: var(--sign); stroke: #fff }
.turn-letter:hover rect { stroke-width: 3 }
.turn-letter text { fill: #fff }
.junction.faint { --color: var(--faint) }
.junction.faint .name { fill: var(--muted-foreground); font-weight: 500 }
.junction.under-van .name { display: none }
.junction.destination, .junction.stop { --color: var(--amber) }
.junction.destination .halo { fill-opacity: 0.22 }
.van { color: #fff; pointer-events: none; transition: transform 0.45s ease-in-out }
.van .body { fill: light-dark(var(--hers), #2f6fd8); stroke: var(--map-paper); stroke-width: 3 }
@media (prefers-reduced-motion) { .van { transition: none } }

/* A review. The lanes that a route didn't take stay in the background until she zooms in. */
.quickest .route { --color: var(--right) }
.route.wrong { --color: var(--wrong) }
.junction.missed { --color: var(--wrong) }
.backdrop-lanes .lane { opacity: 0.55 }
.sheet:not(.is-close) .backdrop-lanes :is(.lane .lane-badge, .faint .name) { display: none }

/* How well a junction is known. These also color the legend and the bars. */
.is-known { --color: var(--right) }
.is-learning { --color: var(--amber) }
.is-missed { --color: var(--wrong) }
.is-unseen { --color: var(--unseen) }
.sheet:not(.is-close) #knowledge .lane-badge { display: none }
