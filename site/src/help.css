h2 { font: 600 1.6rem var(--font-heading) }
ul { display: grid; gap: 0.5rem; margin: 0; padding: 0; list-style: none }
b { color: var(--gold) }

/* The button has the focus, so if it were out of view, a small screen would scroll down to it. */
footer { position: sticky; bottom: -1.5rem; margin: 0 -1.5rem -1.5rem; padding: 0.75rem 1.5rem 1.25rem; background: inherit }
