.controls { display: flex; flex-wrap: wrap; align-items: center; gap: 0.4rem }

/* Its label changes, which mustn't move another button under the finger. */
.full-stop { width: 9rem; padding-inline: 0 }
