.stars { stroke: #fff6d0; stroke-width: 8; stroke-linecap: round }
.thread { stroke: #fff; stroke-width: 1.5; opacity: 0.55 }
.cloud { fill: #fff }
.hill { fill: #dcebcb }
.roof { fill: #c79f9b }
.door { fill: #b99a98 }
.window { fill: #fffaf0; opacity: 0.8 }
.trunk { fill: #bf9f86 }
.branches { fill: none; stroke: #bf9f86; stroke-width: 11; stroke-linecap: round }
.leaves { fill: #b2d3a0 }
.lamp { fill: #a9a7bd }
.glass { fill: #ffeeb0 }
.wood { fill: #d9a566 }
.planks { stroke: #c48c4c; stroke-width: 2 }
.curb { fill: #a79e9c }
.seams { stroke: #8b8283; stroke-width: 16; stroke-dasharray: 2 88 }
