.chart { display: block; width: 100%; user-select: none }
.rhumb { fill: none; stroke: #476b66; opacity: 0.22 }

.sea-name {
  font-size: 16px;
  font-style: italic;
  letter-spacing: 2px;
  text-anchor: middle;
  fill: #375853;
}

.shallows { fill: none; stroke: #c6d8cc; stroke-width: 22; stroke-linejoin: round; opacity: 0.7 }

.land { stroke: #5d4a2e; stroke-width: 1.2; stroke-linejoin: round }
.norvane { fill: #e3e4da }
.estravia { fill: #f0d3bb }
.quillon { fill: #dde2b4 }
.lorrisse { fill: #e8d7d6 }
.tamora { fill: #f2e0a8 }
.country { font-size: 18px; letter-spacing: 2px; text-transform: uppercase; fill: #5d4a2e }

.leg { fill: none; stroke: #b5281c; stroke-width: 3; stroke-linecap: round; stroke-dasharray: 8 6 }

.marker { text-anchor: middle; fill: var(--ink) }
.marker circle { fill: var(--paper); stroke: var(--ink); stroke-width: 1.2; transition: fill 0.15s }
.marker path { fill: none; stroke: var(--ink); stroke-width: 1.6; stroke-linecap: round }
.marker text { paint-order: stroke; stroke: #f7efdbb0; stroke-width: 3; stroke-linejoin: round }
.town { font-size: 19px; font-weight: 600 }
.house { font-size: 17px; font-style: italic }

.choice { cursor: pointer }
.choice:focus:not(:focus-visible) { outline: none }
.choice:hover circle { fill: var(--brass) }
.choice[aria-pressed="true"] :is(circle, .town) { fill: var(--red) }
.choice[aria-pressed="true"] path { stroke: var(--paper) }

.legend {
  display: flex;
  flex-wrap: wrap;
  justify-content: center;
  gap: 0 1.25rem;
  margin: 0.2rem 0 0;
  padding: 0;
  list-style: none;
  font-size: 0.88rem;
}

.legend li { display: flex; align-items: center; gap: 0.3rem; margin: 0 }
.legend svg { width: 1.1rem }
