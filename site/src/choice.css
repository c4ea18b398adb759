.choice {
  width: auto;
  min-width: 2.1rem;
  height: 2.1rem;
  padding: 0 0.65rem 3px;
  font: 1.1rem/1 var(--font-heading);
  text-align: center;
}

.choice:hover { filter: brightness(1.12) }

.dead-end {
  display: flex;
  align-items: center;
  gap: 0.2rem;
  padding: 0 0.4rem;
  border: 1px dashed #ff9b8577;
  border-radius: 6px;
  color: #d9b8b0;
  font-size: 1rem;
}

.dead-end :global(svg) { width: 0.7rem; color: var(--alarm) }

.held {
  position: fixed;
  z-index: 10;
  align-content: center;
  translate: -50% -60%;
  rotate: -4deg;
  scale: 1.2;
  pointer-events: none;
}
