.paper.scoreboard { grid-template-columns: minmax(0, 1fr); padding: 0.4rem 0.6rem; }
