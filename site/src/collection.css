.open { display: grid; flex: 1; gap: 0.1rem; justify-content: start; text-align: start; white-space: normal }
.open span { font: italic 1.1rem var(--font-heading) }
.open:hover span { color: var(--brass) }
