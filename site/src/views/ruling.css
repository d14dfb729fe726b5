.ruling {
  display: flex;
  flex-wrap: wrap;
  align-items: center;
  justify-content: space-between;
  gap: 0.6rem 1rem;
  color: var(--red);
}

.inconclusive { color: #8a5a00 }
.accepted { color: var(--green) }

.findings { flex: 1 1 18rem; margin: 0; padding: 0; list-style: none }
li { display: flex; align-items: center; gap: 0.5rem; margin: 0 }
.agrees { color: var(--green) }
.differs { color: var(--red); font-weight: 600 }
.says_nothing { color: var(--faded-ink) }

.summary { width: 100%; font-weight: 600; color: var(--ink) }
