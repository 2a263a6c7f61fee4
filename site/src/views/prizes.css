.prizes { stroke-linejoin: round; stroke-linecap: round }
.cat { fill: #4b4560 }
.cat-tail { fill: none; stroke: #4b4560; stroke-width: 8 }
.glow { fill: #ffe27a }
.purr { fill: none; stroke: #ffe27a; stroke-width: 2.5 }
.heart { fill: #f2688a }

.kite { rotate: 24deg; stroke: var(--ink); stroke-width: 2 }
.kite.free { translate: -60px 170px; rotate: -12deg }
.sail { fill: #fff8e8 }
.panel { fill: #f08a5d }
.string { fill: none }

.thread { stroke: #fff; stroke-width: 2; opacity: 0.55 }
.moon { fill: #fff3c4; stroke: #fff3c4; stroke-opacity: 0.25; stroke-width: 0 }
.moon.awake { stroke-width: 90 }
.crater { stroke: #f0dd9c; stroke-width: 20 }
.face { fill: none; stroke: #8a7440; stroke-width: 6 }

.markers { pointer-events: none }
.pointer { fill: #8494d0; stroke: #fff; stroke-width: 1.5; stroke-linejoin: round }

@media (prefers-reduced-motion: no-preference) {
  .kite, .moon { transition: 2s ease-out }
}
