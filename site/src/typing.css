form { display: block; flex: 1 1 8rem; min-width: 0; max-width: none }
input { width: 100%; background: #0c1f21; font: 1.05rem var(--font-heading) }

.refused { animation: bounce-off 0.3s }

@keyframes bounce-off {
  25% { translate: -7px }
  60% { translate: 5px }
}
