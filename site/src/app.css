/* The page is as wide as it can be while the whole picture still fits the window's height. */
.shop { display: grid; grid-template-columns: minmax(0, 1fr); gap: 0.75rem; max-width: clamp(58rem, 126dvh + 11rem, 90rem); margin-inline: auto; padding: 0.75rem 1rem 1rem; }

header { display: flex; flex-wrap: wrap; align-items: center; justify-content: space-between; gap: 0.25rem 1rem; }
h1 { font-size: clamp(1.4rem, 4vw, 1.9rem); color: var(--primary-text); }

@media (max-width: 40rem) {
  .shop { padding-inline: 0.4rem; }
  header { justify-content: center; }
}
