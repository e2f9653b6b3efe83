.pan { fill: #dfe5e8; stroke: #7d878c; stroke-width: 2; stroke-linejoin: round; }
.housing { fill: #f7f1e3; stroke: #f7f1e3; stroke-width: 8; stroke-linejoin: round; }

.readout {
  fill: #6f8a7e;
  font: 700 31px ui-monospace, monospace;
  text-anchor: middle;
  word-spacing: -0.3em;
}

.readout.lit { fill: #b9ffcf; }

@media (prefers-reduced-motion: no-preference) {
  .piece { transition: transform 0.6s cubic-bezier(0.5, 0, 0.25, 1); }
}

/* The scallops along the top are the shop's awning. */
.bubbles {
  display: flex;
  align-items: end;
  min-height: 5rem;
  padding: 1.4rem 0 0.5rem;
  color: #33231a;
  text-align: center;
  background:
    radial-gradient(24px 16px at 24px 0, #b5432c 97%, transparent) 0 0 / 96px 16px repeat-x,
    radial-gradient(24px 16px at 72px 0, #fffaf0 97%, transparent) 0 0 / 96px 16px repeat-x;
}

/* The list is no taller than its orders, so that a short window needn't make room for the awning. */
ul { display: flex; align-items: end; width: 100%; margin: 0; padding: 0; list-style: none; }

/* A page scrolls by whole pixels, which could otherwise leave the top of an order out. */
ul { scroll-margin-top: 0.5px; }

li { display: flex; flex: 1; justify-content: center; min-width: 0; }

.bubble {
  position: relative;
  display: grid;
  margin: 0 2px;
  padding: 0.35rem 0.7rem;
  background: #fff;
  border-radius: 12px;
  line-height: 1.25;
}

.bubble::after {
  content: "";
  position: absolute;
  inset: calc(100% - 1px) calc(50% - 8px) -8px;
  background: inherit;
  clip-path: polygon(0 0, 100% 0, 50% 100%);
}

.bubble small { color: #66513f; }
.bubble span { white-space: nowrap; }

.mood-delighted { background: #e6ffd9; }
.mood-lucky { background: #fff1bd; }
.mood-cheated { background: #ffdcd3; }

@media (max-width: 40rem) {
  .bubbles, .bubble small { font-size: 0.78rem; }
  .bubble { padding-inline: 0.3rem; }
  .crowded { min-height: 6.4rem; }
  .crowded, .crowded small { font-size: 0.7rem; }
}
