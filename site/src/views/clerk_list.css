header {
  display: flex;
  flex-wrap: wrap;
  align-items: end;
  gap: 0.5rem 2rem;
  margin-bottom: 0.75rem;
}

hgroup { flex: 1 1 22rem }

.clerks { --background: transparent; background: none; font-size: 1rem }
.copied { font-style: italic; color: var(--faded-ink) }
.changed { font-weight: 600; color: var(--blue-ink) }

@media (min-width: 40rem) {
  .clerks :global(td) { height: auto; padding-block: 0.2rem }
}
