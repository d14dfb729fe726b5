.suitcase { display: grid; gap: 0.75rem }
button { justify-self: center }
hgroup { max-width: 42rem; margin: 0 auto; text-align: center }
hgroup p { font-size: 1.05rem }

.clues {
  display: grid;
  grid-template-columns: repeat(auto-fit, minmax(9.5rem, 1fr));
  gap: 1rem 1.25rem;
  margin: 0;
}

.clues > div { display: block; padding-top: 0.5rem; border-top: 1px solid var(--rule) }
dt { --kicker: var(--red) }
dd { margin: 0; line-height: 1.3 }
