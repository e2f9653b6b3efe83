.nudges {
  display: grid;
  grid-template-columns: repeat(auto-fill, minmax(8rem, 1fr));
  gap: 0.4rem 1.25rem;
  padding-top: 0.7rem;
  border-top: 1px solid var(--border);
}

.pair { display: flex; align-items: center; gap: 0.4rem; }

/* A finger needs 44 pixels, and two quick taps mustn't zoom the page. */
button { flex: 1; min-width: 44px; height: 44px; touch-action: manipulation; }

.cut-number {
  flex: none;
  width: 1.6rem;
  line-height: 1.6rem;
  text-align: center;
  color: var(--paper);
  background: var(--foreground);
  border-radius: 50%;
}
