p { margin: 0.2rem 0 0; color: var(--faint); font-size: 0.95rem }
strong { color: var(--brass) }
.stuck { color: var(--alarm) }

/* Two lines are kept for it, so that the tray doesn't jump as the message changes. */
@media (width < 40rem) {
  p { min-height: 2lh; font-size: 0.85rem }
}
