.lookout { grid-column: 1 / -1 }

p { display: flex; justify-content: space-between; margin: 0; font-size: 0.875rem }
.forecast { color: var(--silver); font-variant-numeric: tabular-nums }
.legend { color: var(--faded) }

.legend::before {
  content: "";
  display: inline-block;
  width: 1.1rem;
  height: 0.35rem;
  margin: 0 0.4rem 0.1rem 0;
  background: var(--moss);
}

svg { display: block; width: 100%; height: clamp(1.5rem, 6dvh, 3.25rem) }

.grass { fill: #173d3b }
.gust { fill: #d8efff55; stroke: var(--silver) }
path { vector-effect: non-scaling-stroke; stroke-linecap: round }
.damp { fill: var(--moss) }
.dry { fill: #5a4632 }
.stone { fill: #666b7c }
.pond { fill: #35599f }
.spores { stroke: var(--gold); stroke-width: 3 }
.stalk { stroke: var(--cream); stroke-width: 2 }
.cap { stroke: var(--cream); stroke-width: 7; scale: 0.01 1; transition: scale 2s, stroke-width 2s }
.cap.open { stroke-width: 4; scale: 1.5 1 }
.rival { stroke: var(--pale); stroke-width: 2; opacity: 0.6 }
.rival > :last-child { stroke-width: 7; transition: stroke-width 2s }
.rival.open > :last-child { stroke-width: 4 }
