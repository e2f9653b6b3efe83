@import "stet/look";

@palette { color: #a8402a; gray: warm }

:root {
  --font-heading: "Iowan Old Style", "Palatino Linotype", Palatino, Georgia, serif;
  --radius: 10px;
  --background: light-dark(#f8efdf, #1c1713);
  --paper: light-dark(#fffdf7, #2b231d);
}

h2 { font-family: var(--font-heading); }
