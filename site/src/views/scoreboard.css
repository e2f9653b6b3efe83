.paper.scoreboard { grid-template-columns: minmax(0, 1fr); padding-block: 0.4rem; }
.scoreboard :global(:is(div, table, tr, th, td)) { background: var(--paper); }

/* The names get whatever room the scores leave, however wide their letters are. */
.scoreboard :global(td:first-child) {
  width: 100%;
  max-width: 0;
  white-space: normal;
  overflow-wrap: anywhere;
}
