/* The widths are in pixels, so that the trail is as clear when the camera is far away. */
path { fill: none; stroke: #c2338b; stroke-width: 2.5px; stroke-linecap: round; stroke-linejoin: round; vector-effect: non-scaling-stroke }
.casing { stroke: #fff; stroke-width: 5.5px; opacity: 0.75 }
.finish { stroke-width: 9px }
