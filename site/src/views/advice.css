.help { width: min(34rem, 100vw - 1rem); max-width: none }
[tabindex="-1"] { outline: none }

.steps {
  display: grid;
  gap: 0.5rem;
  margin: 0.5rem 0 0;
  padding-left: 1.2rem;
  list-style: decimal;
  line-height: 1.3;
}

.steps li { margin: 0 }
.steps li::marker { font-weight: 700; color: var(--red) }
.help > p { margin-top: 0.9rem }
.customs { color: var(--faded-ink) }

#hint {
  padding: 0.6rem 0.8rem;
  background: #fffaec;
  box-shadow: 0 1px 4px #0004;
  font-size: 1.1rem;
}

footer { display: flex; flex-wrap: wrap; justify-content: end; gap: 0.5rem }

.spent {
  display: flex;
  flex-wrap: wrap;
  align-items: center;
  justify-content: space-between;
  gap: 0.5rem;
  margin-bottom: 1rem;
  padding: 0.5rem 0.8rem;
  border: 1px solid var(--red);
  background: #9c2f2414;
}
