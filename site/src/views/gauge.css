.gauge { gap: 0.4rem; }
h3 { font: 700 1.1rem var(--font-heading); }
svg { width: 100%; max-width: 24rem; }
text { fill: var(--muted-foreground); font-size: 12px; }

.bread { fill: #d9953f; }
.axis { stroke: light-dark(#ddd0bb, #51453b); stroke-width: 3; stroke-linecap: round; }
.reading { fill: #c27a2c; opacity: 0.6; }
.needle { fill: var(--primary-text); }
