.blot {
  display: inline-block;
  width: 2.1em;
  height: 1.05em;
  vertical-align: -0.15em;
  fill: var(--blue-ink);
}

/* Where a phone has no room beside the blot, the mark goes under it. */
.pencilled { display: inline-flex; flex-wrap: wrap; align-items: baseline; column-gap: 0.25em }
.pencilled .blot { align-self: center }

@media (max-width: 40rem) {
  .pencilled .blot { width: 1.4em }
}

/* Upright grey print, where a clerk's hand is slanted and blue. */
.pencil { font: 500 0.9em system-ui, sans-serif; color: var(--pencil) }

.letters-written {
  padding: 0 0.3em;
  border-radius: 3px;
  background: #9c2f2418;
  font-family: var(--font-typed);
  color: var(--red);
}

button.name {
  display: inline;
  width: auto;
  padding: 0;
  font: inherit;
  color: inherit;
  text-align: inherit;
  white-space: inherit;
  text-decoration: underline dotted #22376170;
  text-underline-offset: 0.2em;
  cursor: pointer;
}

button.name:hover { background: #f1d68a; box-shadow: 0 0 0 3px #f1d68a }

.pinned-name::before {
  content: "" / "Pinned: ";
  display: inline-block;
  width: 0.6em;
  height: 0.6em;
  margin-right: 0.35em;
  border-radius: 50%;
  background: var(--pinhead);
}
