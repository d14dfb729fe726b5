.ledger {
  padding: 0.9rem 1.1rem 1rem;
  border-left: 0.7rem solid var(--binding);
  border-radius: 3px;
  background: linear-gradient(90deg, #0002, transparent 1.2rem) #fcf6e4;
  box-shadow: 2px 2px 0 var(--old-paper), 4px 4px 0 var(--rule), 4px 6px 12px #0003;
}

.passengers { --binding: #2b4468 }
.boarders { --binding: #3c5f3f }
.marriages { --binding: #7a2b30 }

header {
  --kicker: var(--binding);
  display: flex;
  flex-wrap: wrap;
  justify-content: space-between;
  gap: 0.25rem 1rem;
  margin-bottom: 0.5rem;
}

.clerk { font-size: 0.95rem; color: var(--faded-ink) }

.lines { border: 0; border-radius: 0; background: none; box-shadow: none }

.lines :global(th) {
  height: auto;
  padding: 0.3rem 0.6rem;
  border-block: 3px double var(--binding);
  background: none;
  font: 600 0.75rem var(--font-typed);
  text-transform: uppercase;
  color: var(--binding);
}

.ledger tr { --row-background: transparent }

.ledger td {
  height: auto;
  box-shadow: none;
  padding: 0.15rem 0.6rem;
  border: 0;
  border-right: 1px solid #c0605240;
  background: none;
  font-size: 1.05rem;
  font-style: italic;
  color: var(--blue-ink);
}

/* A name that takes two rows is set close, so that it isn't read as two people. */
.ledger td.name { line-height: 1.1; white-space: normal }
.ledger td.name > :global(*) { display: inline-block; padding-block: 0.2em }

.ledger .first td { border-top: 1px solid var(--rule) }
.ledger .pinned td { background: #f1d68a55 }
.ledger :is(td.date, td.standing) { font-size: 0.9rem; color: var(--faded-ink) }

.ledger td.remark {
  width: 34%;
  border-right: 0;
  font-size: 0.92rem;
  line-height: 1.2;
  white-space: normal;
  color: var(--faded-ink);
}

@media (prefers-reduced-motion: no-preference) {
  .ledger { animation: arrive 0.35s ease-out }
}

@keyframes arrive {
  from { opacity: 0; translate: 0 0.75rem }
}

@media (width > 40rem) {
  .footnote { display: none }
}

@media (max-width: 40rem) {
  .ledger { padding: 0.6rem 0; border-left-width: 0.3rem }
  header { padding-inline: 0.3rem }
  .lines { margin-inline: 0; padding-inline: 0 }
  .ledger td, .lines :global(th) { padding-inline: 0.25rem }
  .ledger td { font-size: 1rem }
  /* A remark asks for no width, which leaves the spare room for a pencil mark. */
  .ledger td.remark { width: auto; max-width: 0; padding-bottom: 0.4rem }
  .line :is(.date, .remark), .lines :global(th:is(:first-child, :last-child)) { display: none }
}

/* The name gets all the room that's left. In a wide font, it's broken sooner than cut off. */
@media (max-width: 24rem) {
  .ledger td :global(.pencilled) { flex-direction: column }
  .ledger td.name { overflow-wrap: anywhere }
}
