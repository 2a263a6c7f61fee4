.cord { fill: none; stroke: var(--ink); stroke-width: 1.5; stroke-linejoin: round; pointer-events: none }

.dog { stroke: var(--ink); stroke-width: 2; stroke-linejoin: round; stroke-linecap: round }
.leadable { cursor: grab }
.leadable:active { cursor: grabbing }
.surround { fill: none; stroke: none; pointer-events: none }
.margin .surround { pointer-events: all }
.leadable:focus { outline: none }
.leadable:focus-visible .surround { stroke: #6d4bc4; stroke-width: 3px; vector-effect: non-scaling-stroke }
.frank { --fur: #c9733c; --patch: #8a4522 }
.fifi { --fur: #f7dfe4; --patch: #fffafb }
.bean { --fur: #ecd0a0; --patch: #6a5550 }
.fur { fill: var(--fur) }
.patch { fill: var(--patch) }
.dark { fill: var(--ink); stroke-width: 1 }
.eye { fill: #fff; stroke-width: 1 }
.tongue { fill: #f2788a; stroke-width: 1.2; visibility: hidden }
.tugging .tongue, .airborne .tongue { visibility: visible }
.ring { fill: none }
.harness { fill: var(--deep-strip) }
.wheel { fill: #f6e3b8 }
.spokes { stroke-width: 1.5 }

@media (prefers-reduced-motion: no-preference) {
  .ear { transition: rotate 0.3s }
  .airborne .ear { rotate: -75deg }
  .tugging .tail, .wriggling .tail { animation: wag 0.16s ease-in-out infinite alternate }
  .wriggling .dangle { animation: rock 0.55s ease-in-out infinite alternate }
}

@keyframes wag { from { rotate: -14deg } to { rotate: 14deg } }
@keyframes rock { from { rotate: -7deg } to { rotate: 7deg } }
