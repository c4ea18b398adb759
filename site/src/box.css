.box { width: min(62rem, 100vw - 1rem); max-width: none }
form { max-width: none; gap: 0.7rem }
p { margin: 0 }

.sides { display: grid; grid-template-columns: repeat(2, minmax(0, 1fr)); gap: 0.7rem }

textarea, .tally {
  height: clamp(9rem, 100dvh - 19rem, 30rem);
  max-height: none;
  padding: 0.6rem 0.8rem;
  border-radius: 8px;
  background: #0c1f21;
  font: 1.1rem/1.5 var(--font-heading);
}

textarea { width: 100%; field-sizing: fixed; resize: none }

.tally { display: flex; flex-wrap: wrap; align-content: start; align-items: end; gap: 0.1rem; overflow-y: auto }
.tallied, .stray { padding: 0.1rem 0.25rem; border-radius: 5px; line-height: 1.15; overflow-wrap: anywhere }
.tallied { display: grid; justify-items: center }
.tallied small { color: var(--brass); font-size: 0.8rem; font-variant-numeric: lining-nums }

.break { flex-basis: 100% }
.stanza { height: 0.9rem }

.misfit, .stray { background: #b3301c; color: #fff }
.misfit small { color: inherit }
.misfit span { text-decoration: underline wavy }

#box-remark { min-height: 1lh; color: var(--faint); overflow-wrap: anywhere }
#box-remark.problem { color: var(--alarm) }

footer { align-items: center }
footer button { flex: none }
.warning { flex: 1 1 0; line-height: 1.2 }

@media (width < 40rem) {
  .box { padding: 0.9rem }
  .sides { grid-template-columns: 100% }
  textarea { height: max(8rem, 30dvh) }
  .tally { height: max(5rem, 22dvh) }
  textarea, .tally { font-size: 1rem }
  p { font-size: 0.85rem }
  #box-remark { min-height: 2lh }
}
