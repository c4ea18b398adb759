.picked { display: flex; flex-wrap: wrap; align-items: center; gap: 0.4rem; color: var(--faint) }
select { width: auto; max-width: 100%; background-color: #0c1f21 }
