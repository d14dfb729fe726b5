.shelf { width: min(44rem, 100vw - 1rem); max-width: none }

.waiting { --leather: #8a5128 }
.begun { --leather: #2b4c8c }
.returned { --leather: var(--green) }

.racks {
  display: grid;
  grid-template-columns: repeat(auto-fill, minmax(3.2rem, 1fr));
  grid-auto-rows: 3.6rem;
  column-gap: 0.5rem;
  padding: 0 0.6rem;
  overflow-y: auto;
  background: repeating-linear-gradient(#2a1a0e 0 3.25rem, #a87a48 0 3.6rem) local;
}

/* Each height cuts a row in half, to show that there are more. */
.front { max-height: min(16.7rem, 27dvh) }
.back { max-height: min(9.5rem, 20dvh) }

.case {
  position: relative;
  display: flex;
  align-items: center;
  justify-content: center;
  gap: 0.1rem;
  height: 2.1rem;
  margin-top: 1.15rem;
  border-radius: 5px;
  background: var(--leather);
  font: 700 0.9rem var(--font-typed);
  color: var(--paper);
  outline-color: var(--brass);
}

.case::before {
  content: "";
  position: absolute;
  inset: -0.4rem 32% 100%;
  border: 2px solid var(--brass);
  border-bottom: 0;
  border-radius: 5px 5px 0 0;
}

.mark { flex: none; width: 1rem; height: 1rem; stroke-width: 3 }
.filled { fill: currentColor; stroke-width: 0 }

button.case:hover { filter: brightness(1.25) }
.case[aria-pressed="true"] { box-shadow: 0 0 0 2px var(--brass) }

footer { display: flex; flex-wrap: wrap; align-items: center; gap: 0.7rem 0.5rem }
footer .end { margin-left: auto }

.key { display: flex; align-items: center; gap: 0.25rem; font-size: 0.9rem; line-height: 1 }

/* Forced colors take the leather away, and make this border show. */
.key .case { width: 1.6rem; height: 1.5rem; margin-block: -0.3rem; border: 1px solid transparent }
.key .case::before { top: -0.3rem; border-color: var(--leather) }
