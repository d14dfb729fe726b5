.lead { display: grid; gap: 0.35rem }
p { font-size: 1.1rem; line-height: 1.25 }
svg { width: 100%; max-width: 14.5rem; border-radius: 4px; background: #7d4a24 }
small { font-size: 0.9rem; line-height: 1.2; color: var(--faded-ink) }
