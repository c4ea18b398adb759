.round { display: flex; flex-wrap: wrap; align-items: baseline; gap: 0 0.55rem }
.round b { color: var(--brass); font: 1.6rem var(--font-heading) }

.outcome p { margin: 0 }
.loss { color: var(--alarm) }
.misfits { max-height: 4.5lh; overflow-y: auto; font: italic 1.05rem/1.4 var(--font-heading) }
