.app { display: flex; flex-direction: column; gap: 1.1rem; background: none }

header { display: flex; flex-wrap: wrap; align-items: center; justify-content: space-between; gap: 0.7rem }
h1 { margin: 0; color: #fbf1dc; font: italic 1.9rem/1.1 var(--font-heading) }
hgroup p { margin: 0.2rem 0 0; color: var(--faint) }
.actions { display: flex; flex-wrap: wrap }

main { display: grid; flex: 1; grid-template-columns: 100%; gap: 1.6rem; min-height: 0 }
.workbench { display: flex; flex-direction: column; gap: 0.7rem; min-height: 0 }

@media screen {
  .app { max-width: 100rem; margin: auto; padding: 1rem clamp(0.8rem, 2vw, 2rem) }
}

/* With room for two columns, the page fills the window, and the tray scrolls by itself. */
@media screen and (width >= 62rem) {
  .app { height: 100dvh; min-height: 40rem }
  main { grid-template: 100% / minmax(0, 1fr) minmax(0, 0.56fr) }
}

@media (width < 40rem) {
  h1 { font-size: 1.6rem }
  hgroup p { font-size: 0.8rem }
  .actions :global(> button) { padding-inline: 0.45rem }
}

@media print {
  header, .workbench { display: none }
}
