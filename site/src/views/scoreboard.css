.paper.scoreboard { grid-template-columns: minmax(0, 1fr); padding-block: 0.4rem; }
.scoreboard :global(:is(div, table, tr, th, td)) { background: var(--paper); }
