.shelf { display: flex; flex-wrap: wrap; gap: 0.35rem; margin-bottom: 0.75rem }
.shelf button { border-color: var(--rule); background: none }
.shelf button[aria-pressed="true"] { border-color: var(--ink); background: var(--ink); color: var(--paper) }
