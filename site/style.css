@import "stet/look";

@palette { color: #23497a; gray: warm }

:root {
  --desk: #22332d;
  --paper: #faf3e0;
  --plate: #f4ead0;
  --manila: #e9dcba;
  --ink: #2b241c;
  --faint-ink: #6c6150;
  --rule: #cfc1a0;
  --red-ink: #b0281c;
  --blue-pencil: #23549a;
  --green-ink: #26683f;

  --serif: "Iowan Old Style", "Palatino Linotype", Palatino, Georgia, "Liberation Serif", serif;
  --typewriter: "Courier Prime", "Liberation Mono", Menlo, Consolas, monospace;
  --font-sans: var(--serif);
  --font-heading: var(--serif);
  --font-mono: var(--typewriter);
  --font-size: 16px;
  --radius: 3px;
}

body { background: var(--desk); color: var(--ink) }
p, ol, ul, dl, dd, figure, h1, h2, h3, h4 { margin: 0 }

.small-caps { font-size: 0.75rem; letter-spacing: 0.14em; text-transform: uppercase }
.aside { color: var(--faint-ink); font-style: italic }

@media print {
  body { background: none }
  .screen-only { display: none !important }
}
