@import "stet/look";

@palette { color: #1d6b6b }

:root {
  --font-heading: "Iowan Old Style", "Palatino Linotype", Palatino, Georgia, "Liberation Serif", serif;
  --brass: #f2c46d;
  --alarm: #ff9b85;
  --faint: #a9c2bd;
  --ink: #2b2118;
  scrollbar-color: #ffffff38 transparent;
}

@media screen {
  body { background: #15302f radial-gradient(120% 50rem at 30% 0, #204644, transparent) no-repeat }
}

dialog { background: #16302f }
dialog h2 { font: italic 1.5rem var(--font-heading) }

button:not(.plain, .ghost, .primary, .danger) { background: #ffffff17 }
button:not(.plain, .ghost, .primary, .danger):enabled:hover { background: #ffffff2b }
button.primary:enabled { border-color: var(--brass); background: var(--brass); color: var(--ink) }

/* A painted wooden block, in the tray or on the board. */
.block {
  border-radius: 6px;
  background: linear-gradient(#fff4, transparent 45%) var(--paint);
  box-shadow: inset 0 -3px #0003, inset 0 1px #fff9, 0 2px 3px #0007;
  color: var(--ink);
  user-select: none;
}

@media (prefers-reduced-motion: reduce) {
  * { animation: none !important }
}
