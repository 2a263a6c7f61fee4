.targets { pointer-events: none; stroke: var(--ink); stroke-width: 2; stroke-linecap: round; stroke-linejoin: round }
path { fill: none }
.ball { --mark: #178a43 }
.nest { --mark: #b4400c }

.range { fill: #fff; fill-opacity: 0.35; stroke-width: 1px; stroke-dasharray: 2 4; vector-effect: non-scaling-stroke }
.marked .range { fill: var(--mark); stroke: var(--mark); stroke-width: 2.5px; stroke-dasharray: none }
.badge-sign { fill: var(--mark); stroke: #fff }
.badge-sign path { stroke-width: 4 }

.felt { fill: #dbee3b }
.felt path { stroke: #fff; stroke-width: 3 }
.fetched .felt { scale: 0 }

.paper { fill: #cdb48f }
.layers { stroke: #8c7350 }
.hole { fill: var(--ink) }
.wasp { translate: 38px; stroke-width: 1.5 }
.angry .wasp { translate: 62px; scale: 1.8 }
.wing { fill: #fff }
.sting { fill: #f7c531 }

.confetti rect { stroke: none; translate: 0 60px }

@media (prefers-reduced-motion: no-preference) {
  .felt, .wasp { transition: 0.25s }
  .confetti rect { opacity: 0; animation: burst 1.4s ease-out }
}

@keyframes burst {
  0% { translate: 0 0; opacity: 1 }
  70% { opacity: 1 }
  100% { translate: 0 190px; rotate: 200deg }
}
