.ending {
  display: grid;
  grid-template-columns: repeat(2, minmax(0, 1fr));
  gap: 1.25rem 2rem;
  align-items: center;
}

.thanks { display: grid; gap: 0.75rem; justify-items: start }
.thanks p { font-size: 1.1rem; line-height: 1.35 }
.onward { display: flex; flex-wrap: wrap; gap: 0.5rem }
.rubber-stamp { color: var(--green) }

.seals { display: flex; gap: 1rem; margin: 0; padding: 0; list-style: none }

.seals li {
  display: grid;
  justify-items: center;
  align-content: start;
  gap: 0.25rem;
  margin: 0;
  font-size: 0.9rem;
  text-align: center;
}

.seals li:not(.earned) { color: var(--faded-ink); text-decoration: line-through }

.wax {
  display: grid;
  place-items: center;
  width: 3rem;
  height: 3rem;
  border: 1px dashed;
  border-radius: 48% 52% 45% 55% / 54% 47% 53% 46%;
  font-size: 1.3rem;
}

.earned .wax {
  border: 0;
  background: #a8352a;
  box-shadow: inset 0 0 0 4px #b8473a, inset 0 0 0 6px #7d2219, 1px 2px 4px #0006;
  color: #f8d9b0;
}

.story { display: grid; gap: 0.45rem; margin: 0; padding: 0; list-style: none }
.story li { display: grid; grid-template-columns: 2.9rem 1fr; margin: 0; line-height: 1.25 }
.story span { grid-column: 2 }
.story b { color: var(--red) }

@media (max-width: 44rem) {
  .ending { grid-template-columns: minmax(0, 1fr) }
}
