nav { display: flex; gap: 2px; }
svg { display: block; width: 100%; height: 100%; }

button {
  width: min(3.3rem, 12.5vw);
  height: 2.5rem;
  padding: 0.35rem 0.3rem;
  border-radius: var(--radius);
  color: light-dark(#c9b697, #6b5b49);
  opacity: 1;
}

button.served { color: #c27a2c; }

button[aria-current] {
  color: var(--primary-text);
  background: var(--paper);
  box-shadow: 0 1px 5px #3a1d0830;
}
