@import "stet/look";

@palette { color: #9c2f24; gray: warm }

:root {
  --font-sans: "Iowan Old Style", "Palatino Linotype", Palatino, Georgia, "Liberation Serif", serif;
  --font-heading: var(--font-sans);
  --font-typed: "American Typewriter", "Courier New", "Liberation Mono", monospace;
  --font-size: 17px;
  --radius: 4px;

  --desk: #1d302b;
  --paper: #f7efdb;
  --old-paper: #ecdfc0;
  --rule: #cdbb94;
  --ink: #2c2219;
  --faded-ink: #6a5942;
  --blue-ink: #223761;
  --red: #9c2f24;
  --green: #2c6440;
  --brass: #e0bc6c;
}

body {
  min-height: 100dvh;
  background: radial-gradient(ellipse at 40% 0, #35544a, transparent 75%) no-repeat var(--desk);
  color: var(--ink);
}

h1, h2, h3 { font-weight: 600; letter-spacing: 0 }
h2 { font-size: 1.5rem }
h1, h2, h3, p, figure { margin: 0 }

/* The small typewritten line above a heading. */
.kicker {
  font: 600 0.75rem/1.4 var(--font-typed);
  letter-spacing: 0.06em;
  text-transform: uppercase;
  color: var(--kicker, var(--faded-ink));
}

.handwritten { font-style: italic; color: var(--blue-ink) }
