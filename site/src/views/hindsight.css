.imprint { opacity: 0.5; }
.own-cut { stroke: #3a2012; stroke-width: 4; stroke-linecap: round; }
.halo { stroke: #fff; stroke-width: 9; stroke-linecap: round; opacity: 0.8; }
.fair-cut { stroke: #0b8457; stroke-width: 5; stroke-dasharray: 13 7; }
.fair-cut.inexact { stroke: #c7352b; stroke-dasharray: 5 6; }

.legend { display: flex; gap: 1rem; color: var(--muted-foreground); font-size: 0.8rem; }

.legend span::before {
  content: "";
  display: inline-block;
  width: 1.3rem;
  margin-inline-end: 0.35rem;
  vertical-align: middle;
}

.own::before { border-top: 3px solid var(--foreground); }
.fair::before { border-top: 3px dashed #12a06c; }

.corrections { margin: 0.35rem 0 0; padding-inline-start: 1.3rem; }
.corrections li { margin: 0; }
.corrections.single { padding: 0; list-style: none; }
.unbeaten { margin: 0.35rem 0 0; }
