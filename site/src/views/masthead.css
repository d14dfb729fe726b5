header { --kicker: var(--brass); display: flex; flex-wrap: wrap; align-items: end; gap: 0.5rem 1.5rem; margin-bottom: 0.9rem }
hgroup { margin-right: auto }
h1 { color: var(--paper); font-size: clamp(1.6rem, 4vw, 2.1rem); line-height: 1.1 }

svg { display: block; width: 11.5rem; margin-top: 0.2rem }
.ticket { fill: var(--brass); stroke: var(--brass); transition: fill 0.6s, opacity 0.6s }
.ticket .print { stroke: var(--desk) }
.spent { fill: transparent; opacity: 0.4 }
