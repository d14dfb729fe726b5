.office {
  max-width: 88rem;
  margin: 0 auto;
  padding: 1rem 1.5rem 2rem;
  background: none;
  color: var(--ink);
}

.desk {
  display: grid;
  grid-template-columns: minmax(0, 1fr) 19.5rem;
  gap: 1.25rem;
  align-items: start;
}

#screen { outline: none }
main { padding: 0; min-width: 0 }

.folder-tabs { gap: 3px; margin: 0; padding: 0; border: 0; box-shadow: none; background: none }

.folder-tabs :global([role="tab"]) {
  margin: 0;
  padding: 0.45rem 1.25rem;
  border: 0;
  border-radius: 8px 8px 0 0;
  background: #c2ae82;
  box-shadow: inset 0 -6px 6px -5px #0005;
  color: var(--ink);
  font-size: 1rem;
  outline-offset: -4px;
}

.folder-tabs :global([role="tab"][aria-selected="true"]) {
  background: #f1e6cd;
  box-shadow: none;
  font-weight: 600;
}

.folder {
  margin: 0;
  padding: 1.25rem 1.5rem 1.5rem;
  border-radius: 0 6px 6px 6px;
  background: var(--paper);
  box-shadow: 0 10px 30px #0006, inset 0 0 90px #b8934a26;
}

@media (max-width: 40rem) {
  .office { padding: 0.75rem 0.5rem }
  .folder-tabs :global([role="tab"]) { flex: 1; justify-content: center; padding-inline: 0.25rem }
  .folder { padding: 0.75rem; border-radius: 0 0 6px 6px }
}

@media (max-width: 68rem) {
  .desk { grid-template-columns: minmax(0, 1fr) }
}
