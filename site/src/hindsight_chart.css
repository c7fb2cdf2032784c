figure { display: grid; align-content: space-between; gap: 0.2rem; width: 21rem; max-width: 100%; margin: 0 }
figcaption { margin: 0; color: var(--cream); font-size: 0.875rem }

svg { display: block; width: 100%; height: clamp(1.75rem, 6.5dvh, 3.25rem) }
rect { fill: #8e88bd }
.chosen { fill: var(--gold); stroke: var(--gold); stroke-width: 0.4 }
.arrival { stroke: var(--silver); stroke-dasharray: 2 3; vector-effect: non-scaling-stroke }

p { display: flex; justify-content: space-between; margin: 0; color: var(--faded); font-size: 0.75rem; line-height: 1.1 }
b { color: var(--gold); font-weight: 400 }

@media (max-height: 37rem) and (max-width: 44rem), (max-height: 30rem) {
  svg, p { display: none }
}
