.controls { display: flex; flex-wrap: wrap; align-items: center; gap: 0.4rem }

/* Its label changes, which mustn't move another button under the finger. */
.full-stop { width: 9rem; padding-inline: 0 }

/* Undo and Redo wrap as one. */
.history { display: flex }

@media (width < 40rem) {
  .controls > button:not(.full-stop) { padding-inline: 0.4rem }
}
