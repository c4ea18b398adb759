.tray {
  flex: 1;
  min-height: 9rem;
  padding: 0.4rem 1rem;
  overflow-y: auto;
  border-radius: 12px;
  outline: none;
  background: #0c1f21;
  box-shadow: inset 0 2px 10px #0008;
}

section { display: grid; grid-template-columns: 6.4rem 1fr; gap: 0.3rem; padding: 0.65rem 0 }
section + section { border-top: 1px solid #ffffff12 }

h3 { margin: 0; color: var(--faint); font: italic 1rem/2.1rem var(--font-heading) }

.choices { display: flex; flex-wrap: wrap; align-items: center; gap: 0.4rem }

.choice {
  width: auto;
  min-width: 2.1rem;
  height: 2.1rem;
  padding: 0 0.65rem 3px;
  font: 1.1rem/1 var(--font-heading);
  text-align: center;
}

.choice:hover { filter: brightness(1.12) }

.dead-ends h3 { color: var(--alarm) }

.dead-end {
  display: flex;
  align-items: center;
  gap: 0.2rem;
  padding: 0 0.4rem;
  border: 1px dashed #ff9b8577;
  border-radius: 6px;
  color: #d9b8b0;
  font-size: 1rem;
}

.dead-end :global(svg) { width: 0.7rem; color: var(--alarm) }

.only-way { display: flex; margin: 1.2rem auto }

@media (width < 40rem) {
  section { grid-template-columns: 1fr }
  h3 { line-height: 1.2 }
}
