.walker > * { stroke: var(--ink); stroke-width: 2; stroke-linejoin: round; stroke-linecap: round }
.walker { pointer-events: none }
.leather { fill: #7b4527 }
.cream { fill: #fff8e8 }
.shorts { fill: none; stroke: #3c4a78; stroke-width: 19 }
.shorts.outline { stroke: var(--ink); stroke-width: 23 }
.sleeve { fill: none; stroke: #6b9b45; stroke-width: 13 }
.sleeve.outline { stroke: var(--ink); stroke-width: 17 }
.coat { fill: #7fb153 }
.line { fill: none; stroke-width: 1.5 }
.button { fill: #ffe08a; stroke-width: 1.2 }
.scarf, .band { fill: #f08a5d }
.skin { fill: #ffd9b3 }
.nose { fill: #f5a98b; stroke-width: 1.5 }
.cheek { fill: #f9b0a0; stroke: none }
.eye { fill: #fff; stroke-width: 1.2 }
.pupil { fill: var(--ink); stroke: none }
.whiskers { fill: #5b3a26; stroke-width: 1.2 }
.felt { fill: #3d3550 }
.mouth { fill: #8f2f36; stroke-width: 1.2; visibility: hidden }
.startled .mouth { visibility: visible }

/* His legs stop dead at their limit, and his hat keeps going. */
@media (prefers-reduced-motion: no-preference) {
  .startled .hat { animation: pop 0.6s }
}

@keyframes pop {
  0% { animation-timing-function: ease-out }
  45% { transform: translate(-8px, 46px) rotate(-5deg); animation-timing-function: ease-in }
}
