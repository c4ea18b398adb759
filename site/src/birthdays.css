.round { display: flex; flex-wrap: wrap; align-items: baseline; gap: 0 0.55rem }
.round b { color: var(--brass); font: 1.6rem var(--font-heading) }
