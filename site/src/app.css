/* The page is as wide as it can be while the whole picture still fits the window's height. */
.shop {
  max-width: clamp(58rem, 126dvh + 11rem, 96rem);
  margin-inline: auto;
  padding: 0.75rem 1rem;
}

header {
  display: flex;
  flex-wrap: wrap;
  align-items: center;
  justify-content: space-between;
  gap: 0.25rem 0.75rem;
  margin-bottom: 0.75rem;
}

.stack > header { margin: 0; }
h2 { margin: 0; font-size: 1.5rem; }
.tools { display: flex; }
h1 { margin: 0; font-size: clamp(1.3rem, 4vw, 1.9rem); color: var(--primary-text); }

main {
  display: grid;
  grid-template: "scene ." auto "scene ." auto "scene ." 1fr / minmax(0, 1fr) 21rem;
  gap: 0.75rem 1.25rem;
  align-items: start;
}

@media (max-width: 56rem) {
  .shop { max-width: max(126dvh, 30rem); padding-inline: 0.4rem; }
  main { grid-template: "scene" / minmax(0, 1fr); }
}

@media (max-width: 50rem) {
  header :global(nav) { order: 1; width: 100%; justify-content: space-between; }
}
