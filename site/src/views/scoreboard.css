.paper.scoreboard {
  --background: var(--paper);
  grid-template-columns: minmax(0, 1fr);
  padding-block: 0.4rem;
}
