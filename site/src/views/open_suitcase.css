svg { display: block; width: 100%; stroke-linejoin: round }
text { font-style: italic; text-anchor: middle; fill: var(--blue-ink) }
.print { filter: drop-shadow(2px 3px 3px #0007) }
.plaid { stroke: #e5c48a; stroke-width: 5; opacity: 0.55 }
.twine { fill: none; stroke: #f3e6c4; stroke-width: 2.5 }

@media (prefers-reduced-motion: no-preference) {
  .lid { transform-origin: 300px 266px; animation: open 0.9s ease-out }
}

@keyframes open {
  from { scale: 1 0.04 }
}
