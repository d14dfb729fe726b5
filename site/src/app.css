.office { max-width: 88rem; margin: 0 auto; padding: 1rem 1.5rem 2rem; background: none; color: var(--ink) }
h1 { color: var(--paper) }
main { padding: 0; min-width: 0 }

.folder {
  padding: 1.25rem 1.5rem 1.5rem;
  border-radius: 0 6px 6px 6px;
  background: var(--paper);
  box-shadow: 0 10px 30px #0006, inset 0 0 90px #b8934a26;
}

@media (max-width: 40rem) {
  .office { padding: 0.75rem 0.5rem }
  .folder { padding: 0.75rem; border-radius: 0 0 6px 6px }
}
