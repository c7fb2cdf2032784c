header { display: flex; justify-content: space-between; align-items: start; width: 100%; height: 3rem; flex: none }
p { margin: 0; color: var(--silver); font-size: 0.875rem }
.distance { color: var(--cream); font: 600 1.9rem/1.1 var(--font-heading); font-variant-numeric: lining-nums }
.meadow { font-size: 0.75rem; opacity: 0.75 }
.tools { display: flex; gap: 0.25rem; pointer-events: auto }

@media (max-width: 44rem), (max-height: 30rem) {
  .progress { display: flex; align-items: baseline; gap: 0.6rem }
  .distance { font-size: 1.4rem }
}
