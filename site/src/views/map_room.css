.map-room {
  display: grid;
  grid-template-columns: minmax(0, 1fr) 14.5rem;
  gap: 1rem 1.25rem;
  align-items: start;
}

.frame { container-type: inline-size; padding: 3px; border: 1px solid var(--faded-ink) }

/* A small chart gets a strip of open sea, so that the zoom buttons cover no town. */
.frame :global(.chart) {
  padding-bottom: clamp(0rem, (36rem - 100cqw) / 4, 2.75rem);
  background: #a9c3bb;
}

.side { display: grid; gap: 0.75rem }

.slip {
  display: grid;
  gap: 0.5rem;
  padding: 0.75rem;
  border: 1px dashed var(--faded-ink);
  background: #fdf8ea;
}

.slip :is(input, select, button) { width: 100%; min-width: 0 }
.terms { min-height: 2.5em; font-size: 0.9rem; line-height: 1.25; color: var(--faded-ink) }

.almanac { grid-column: 1 / -1 }

ol {
  display: grid;
  grid-template-columns: repeat(auto-fit, minmax(4.2rem, 1fr));
  row-gap: 0.75rem;
  margin: 0.5rem 0 0;
  padding: 0;
  list-style: none;
}

li {
  position: relative;
  margin: 0;
  padding: 0.4rem 0.4rem 0 0;
  border-top: 1px solid var(--faded-ink);
  font-size: 0.82rem;
  line-height: 1.15;
}

li::before {
  content: "";
  position: absolute;
  top: -4px;
  width: 7px;
  height: 7px;
  border-radius: 50%;
  background: var(--red);
}

li b { display: block; font-size: 1rem }

@media (max-width: 48rem) {
  .map-room { grid-template-columns: minmax(0, 1fr) }
}
