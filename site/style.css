@import "stet/look";

@palette { color: #9c2f24; gray: warm }

:root {
  --font-sans: "Iowan Old Style", "Palatino Linotype", Palatino, Georgia, "Liberation Serif", serif;
  --font-heading: var(--font-sans);
  --font-typed: "American Typewriter", "Courier New", "Liberation Mono", monospace;
  --font-size: 17px;
  --radius: 4px;

  --desk: #1d302b;
  --paper: #f7efdb;
  --old-paper: #ecdfc0;
  --rule: #cdbb94;
  --ink: #2c2219;
  --faded-ink: #6a5942;
  --blue-ink: #223761;
  --pencil: #5b5b5e;
  --red: #9c2f24;
  --green: #2c6440;
  --brass: #e0bc6c;
  --pinhead: radial-gradient(circle at 35% 30%, #f5907e, #b5281c 55%, #6d130b);
}

body {
  min-height: 100dvh;
  background: radial-gradient(ellipse at 40% 0, #35544a, transparent 75%) no-repeat var(--desk);
  color: var(--ink);
}

h1, h2, h3 { font-weight: 600; letter-spacing: 0 }
h2 { font-size: 1.5rem }
h1, h2, h3, p, figure { margin: 0 }
hgroup > p { color: var(--faded-ink) }

/* The small typewritten line above a heading. */
.kicker {
  font: 600 0.75rem/1.4 var(--font-typed);
  letter-spacing: 0.06em;
  text-transform: uppercase;
  color: var(--kicker, var(--faded-ink));
}

.handwritten { font-style: italic; color: var(--blue-ink) }

dialog { background: var(--paper); color: var(--ink) }
dialog::backdrop { background: #0d1715a8 }

/* A card with a pin through its top. */
.index-card {
  position: relative;
  border-radius: 2px;
  background: #fffaec;
  box-shadow: 0 2px 6px #0005;
}

.index-card::before {
  content: "";
  position: absolute;
  z-index: 2;
  top: -0.35rem;
  left: calc(var(--pin-at, 50%) - 0.45rem);
  width: 0.9rem;
  height: 0.9rem;
  border-radius: 50%;
  background: var(--pinhead);
  box-shadow: 1px 2px 3px #0007;
}

.rubber-stamp {
  padding: 0.1em 0.5em;
  border: 4px double;
  border-radius: 6px;
  font: 700 1.4rem var(--font-typed);
  text-transform: uppercase;
  rotate: -7deg;
}

@media (prefers-reduced-motion: no-preference) {
  .rubber-stamp { animation: stamp 0.2s ease-in }
}

@keyframes stamp {
  from { opacity: 0; scale: 1.3 }
}
