/* It hangs from a fixed height, so that nothing jumps when a ruling makes it taller. */
.comparison {
  width: min(42rem, 100vw - 1rem);
  max-width: none;
  margin-top: 8dvh;
  max-height: 90dvh;
}

h2 { text-align: center }

.pair {
  position: relative;
  display: grid;
  grid-template-columns: repeat(2, minmax(0, 1fr));
  gap: 1rem;
  margin-top: 1.25rem;
}

/* The thread, which sags between the two pins. */
.joined::after {
  content: "";
  position: absolute;
  inset: 0 calc(25% - 0.25rem) auto;
  height: 0.9rem;
  border-bottom: 3px solid #b5281c;
  border-radius: 0 0 50% 50% / 0 0 100% 100%;
}

.index-card { display: grid; gap: 0.5rem; align-content: start; padding: 1.1rem 0.9rem 0.8rem }
select { width: 100%; min-width: 0 }
.source { font-size: 0.95rem; font-weight: 600; line-height: 1.2 }
h3 { font-size: 1.35rem; font-weight: 400; line-height: 1.15; overflow-wrap: anywhere }

dl {
  display: grid;
  grid-template-columns: auto 1fr;
  gap: 0.1rem 0.6rem;
  align-items: baseline;
  margin: 0;
}

dd { margin: 0 }

/* The ruling takes the button's place, so a double click lands on nothing. */
#ruling {
  display: grid;
  place-content: center;
  justify-items: center;
  gap: 0.75rem;
  min-height: 10.5rem;
  outline: none;
}

.advice, .objection { max-width: 26rem; text-align: center }
.advice { color: var(--faded-ink) }
.objection { font-weight: 600 }
footer { display: flex; justify-content: end; gap: 0.5rem }

@media (max-width: 40rem) {
  .pair { gap: 0.5rem }
  select { padding-left: 0.4rem }
  dl { column-gap: 0.4rem }
}

/* A phone, held either way. */
@media (max-width: 40rem), (max-height: 34rem) {
  .comparison { margin-top: 0.5rem; max-height: calc(100dvh - 1rem); padding: 0.6rem }
  h2 { font-size: 1.2rem }
  .pair { margin-top: 0.75rem }
  .index-card { gap: 0.3rem; padding: 0.8rem 0.5rem 0.5rem }
  h3 { font-size: 1.15rem }
  dl { line-height: 1.2 }
}

@media (max-height: 34rem) {
  #ruling { place-content: start center; gap: 0.5rem; margin-top: 0.6rem }
  .advice { max-width: none; font-size: 0.9rem; line-height: 1.2 }
}
