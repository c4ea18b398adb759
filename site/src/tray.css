.tray {
  display: flex;
  flex: 1;
  flex-direction: column;
  min-height: 9rem;
  padding: 0.4rem 1rem;
  overflow-y: auto;
  border-radius: 12px;
  outline: none;
  background: #0c1f21;
  box-shadow: inset 0 2px 10px #0008;
}

section { display: grid; grid-template-columns: 6.4rem 1fr; gap: 0.3rem; padding: 0.65rem 0 }
section + section { border-top: 1px solid #ffffff12 }

h3 { margin: 0; color: var(--faint); font: italic 1rem/2.1rem var(--font-heading) }

.choices { display: flex; flex-wrap: wrap; align-items: center; gap: 0.4rem }

.dead-ends h3 { color: var(--alarm) }

.only-way { display: flex; margin: 1.2rem auto }

.note { margin: 0.8rem 0; color: var(--faint); font-size: 0.95rem }

.article { display: flex; flex-wrap: wrap; align-items: center; gap: 0.4rem 0.8rem }
.article strong { color: var(--brass); font: italic 1.1rem var(--font-heading) }

.uses { display: grid; grid-template-columns: repeat(auto-fill, minmax(15rem, 1fr)); gap: 0.6rem }
.use { display: flex; align-items: center; gap: 0.6rem }
.use small { color: var(--faint); font-size: 0.85rem }

@media (width < 40rem) {
  section { grid-template-columns: 1fr }
  h3 { line-height: 1.2 }
}
