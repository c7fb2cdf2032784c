.nights :global(:is(th, td):last-child) { padding-inline-end: clamp(0.375rem, 1.5vw, 1.25rem) }

/* The last two columns are the rival's. */
.nights :global(td:nth-last-child(-n + 2)) { color: var(--pale) }
.nights :global(:is(th, td):nth-last-child(2)) { border-inline-start: 1px solid #ffffff1f }

/* A night keeps its one row in a small window, so the cells close up, words wrap, and the arrow of
   a sorted column goes over its heading. */
@media (max-width: 68rem) {
  .nights { margin-inline: 0; padding-inline: 0 }
  .nights :global(table) { width: 100%; min-width: 0; table-layout: auto; font-size: 0.8125rem }
  .nights :global(:is(th, td)) { height: 2.25rem; padding: 0.15rem }
  .nights :global(td:nth-last-child(3)) { padding-inline: 0.3rem }
  .nights :global(th) { vertical-align: bottom }
  .none { display: inline-block; line-height: 1.1; white-space: normal }

  .nights :global(th button) {
    flex-direction: column-reverse;
    align-items: end;
    gap: 0;
    height: auto;
    margin: 0;
    padding: 0;
    border-radius: 0.25rem;
    font-size: 0.6875rem;
    line-height: 1.2;
    text-align: end;
    white-space: normal;
  }
}

/* On an upright phone, ten headings only fit on their sides. */
@media (max-width: 30rem) {
  .nights :global(th button) { justify-content: flex-start; min-height: 5.75rem; white-space: nowrap }
  .nights :global(th button > span) { writing-mode: vertical-rl; rotate: 180deg }
  .none { width: min-content }
}
