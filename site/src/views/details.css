.blot { display: inline-block; width: 2.1em; height: 1.05em; vertical-align: -0.15em; fill: var(--blue-ink) }
.letters-written { padding: 0 0.3em; border-radius: 3px; background: #9c2f2418; font-family: var(--font-typed); color: var(--red) }
