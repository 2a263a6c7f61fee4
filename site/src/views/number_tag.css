.tag { pointer-events: none }
path, circle { fill: var(--picked); stroke: var(--ink); stroke-width: 1.5px; vector-effect: non-scaling-stroke }
text { fill: var(--ink); font-size: 18px; font-weight: 800; text-anchor: middle }
