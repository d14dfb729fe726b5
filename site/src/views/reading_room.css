.held { display: flex; flex-wrap: wrap; gap: 0.35rem; margin-bottom: 0.75rem }
.held button { border: 1px solid var(--rule); background: none }

.held button[aria-pressed="true"] {
  border-color: var(--ink);
  background: var(--ink);
  color: var(--paper);
}

.prompt { margin-top: 1rem; text-align: center; color: var(--faded-ink) }
