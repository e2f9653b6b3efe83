@import "stet/look";

@palette { color: #a8402a; gray: warm }

:root {
  --font-heading: "Iowan Old Style", "Palatino Linotype", Palatino, Georgia, serif;
  --radius: 10px;
  --background: light-dark(#f8efdf, #1c1713);
  --paper: light-dark(#fffdf7, #2b231d);
}

h2 { font-family: var(--font-heading); }

.paper {
  display: grid;
  gap: 0.7rem;
  padding: 1rem 1.25rem;
  background: var(--paper);
  border-radius: 16px;
  box-shadow: 0 2px 10px #3a1d081c;
}

.paper > p { margin: 0; }
.paper h2 { font-size: 1.5rem; }

dialog :is(h3, p) { margin: 0; }
dialog h3 { padding-top: 0.9rem; border-top: 1px solid var(--border); }
dialog .row { display: flex; }
dialog .row input { flex: 1; width: 8rem; }
