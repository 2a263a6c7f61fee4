.handle, .margin { cursor: ew-resize; fill: none; stroke-linecap: round }
.shank { stroke: #d9dde3; stroke-width: 8 }
.shank.outline { stroke: var(--ink); stroke-width: 12 }
.ring { stroke: #6d4bc4; stroke-width: 10; transition: stroke 0.15s }
.ring.outline { stroke: var(--ink); stroke-width: 14 }
.handle:hover .ring:not(.outline),
.margin.left:hover ~ .handle.left .ring:not(.outline),
.margin.right:hover ~ .handle.right .ring:not(.outline) { stroke: #9677e6 }
.target, .margin { pointer-events: all }
