h2 { font: 600 1.6rem var(--font-heading) }
ul { display: grid; gap: 0.5rem; margin: 0; padding: 0; list-style: none }
b { color: var(--gold) }
