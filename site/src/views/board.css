.board {
  position: sticky;
  top: 1rem;
  display: flex;
  flex-direction: column;
  height: max(30rem, 100dvh - 7.5rem);
  border: 8px solid #53331a;
  border-radius: 5px;
  background:
    radial-gradient(#6b431e55 1px, transparent 1.5px) 0 0 / 11px 13px,
    radial-gradient(#e8c38c55 1px, transparent 1.5px) 3px 5px / 17px 7px,
    #b3834e;
  box-shadow: 0 10px 30px #0006, inset 0 0 24px #0005;
}

h2, .tally { --kicker: var(--brass); background: #53331a; text-align: center }
h2 { padding-bottom: 0.35rem }
.tally { padding-top: 0.35rem }

ol {
  flex: 1;
  margin: 0;
  padding: 1rem 0.8rem;
  overflow-y: auto;
  list-style: none;
  scrollbar-width: thin;
  scrollbar-color: #53331a transparent;
}

li { --pin-at: 0.85rem; position: relative; margin: 0 }

/* The thread runs down through each card's pin. */
li:not(.gap, .note)::before {
  content: "";
  position: absolute;
  z-index: 1;
  inset: 0 auto 0 calc(var(--pin-at) - 1px);
  width: 2px;
  background: #b5281c;
}

.index-card { padding: 0.45rem 0.6rem 0.5rem 1.6rem; rotate: -0.7deg }
li:nth-child(even) .index-card { rotate: 0.7deg }
h3 { width: fit-content; font-size: 1.05rem; line-height: 1.2 }

.person {
  display: flex;
  flex-wrap: wrap;
  justify-content: space-between;
  column-gap: 0.5rem;
  font-size: 0.95rem;
  line-height: 1.35;
}

.knot {
  display: inline-block;
  margin: 0.55rem 0 0.65rem 1.6rem;
  padding: 0.1rem 0.45rem;
  border-radius: 2px;
  background: #7d2219;
  font-size: 0.8rem;
  line-height: 1.25;
  color: var(--paper);
}

.note {
  --pin-at: 50%;
  margin-top: 1.75rem;
  padding: 0.9rem;
  background: #fbf0b9;
  font-size: 0.95rem;
  rotate: 1.2deg;
}

.gap {
  --kicker: #26170a;
  margin-top: 0.7rem;
  padding: 0.65rem 1.6rem;
  border: 1px dashed #53331a;
  background: #e8c38c40;
}

@media (max-width: 68rem) {
  .board { position: static; height: auto }
}
