header {
  --kicker: var(--brass);
  display: flex;
  flex-wrap: wrap;
  align-items: end;
  gap: 0.5rem 1.5rem;
  margin-bottom: 0.9rem;
  scroll-margin-top: 1rem;
}

hgroup { margin-right: auto }
h1 { color: var(--paper); font-size: clamp(1.6rem, 4vw, 2.1rem); line-height: 1.1 }

.allowance svg { display: block; width: 11.5rem; margin-top: 0.2rem }
.ticket { fill: var(--brass); stroke: var(--brass); transition: fill 0.6s, opacity 0.6s }
.ticket .print { stroke: var(--desk) }
.spent { fill: transparent; opacity: 0.4 }

.tools { display: flex; gap: 0.4rem }

.tools button {
  border: 1px solid #e0bc6c80;
  background: none;
  box-shadow: none;
  color: var(--paper);
  outline-color: var(--brass);
}

.tools button:hover { background: #ffffff1a }

@media (max-width: 40rem) {
  header { justify-content: space-between; column-gap: 0.5rem }
  hgroup { width: 100% }
  .allowance svg { width: 8.5rem }
  .tools button { padding-inline: 0.55rem }
}
