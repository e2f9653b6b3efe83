.score { display: flex; justify-content: space-between; font: 1.9rem var(--font-heading); }
.stars { color: light-dark(#d98a0b, #f2b33d); white-space: nowrap; }
.unearned { color: light-dark(#a8977c, #8a7a68); }

.receipt { margin: 0; padding: 0; list-style: none; font-variant-numeric: tabular-nums; }
.receipt li { display: flex; flex-wrap: wrap; align-items: baseline; gap: 0 0.5rem; padding-block: 0.1rem; }
.receipt li:last-child { margin-top: 0.25rem; border-top: 2px dashed var(--border); }
.receipt b { margin-inline-start: auto; }
.parts { flex-basis: 100%; color: var(--muted-foreground); font-size: 0.85rem; text-align: end; }
