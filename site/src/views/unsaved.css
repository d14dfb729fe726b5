.unsaved {
  margin-block: 0.9rem;
  padding: 0.4rem 0.7rem;
  border: 2px solid var(--red);
  font-size: 0.95rem;
  line-height: 1.25;
}
