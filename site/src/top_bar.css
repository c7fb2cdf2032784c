header { display: flex; justify-content: space-between; align-items: start; width: 100%; height: 3rem; flex: none }
p { margin: 0; color: var(--silver); font-size: 0.875rem }
.distance { color: var(--cream); font: 600 1.9rem/1.1 var(--font-heading); font-variant-numeric: lining-nums }
.rival { color: var(--pale); white-space: nowrap }
.meadow { font-size: 0.75rem; opacity: 0.75 }
.tools { display: flex; gap: 0.25rem; pointer-events: auto }

/* The dawn report starts just under this bar, so all three lines have to fit in it. */
@media (width < 68rem), (max-height: 30rem) {
  .progress { display: flex; align-items: baseline; gap: 0.6rem; margin-top: -0.4rem }
  .rival, header .meadow { font-size: 0.75rem; line-height: 1.15 }
  .distance { font-size: 1.4rem }
}
