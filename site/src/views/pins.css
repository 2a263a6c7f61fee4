.catcher { cursor: grab }
.catcher:active { cursor: grabbing }
.target, .margin { fill: none; pointer-events: all }
.head { fill: #fff; stroke: #6d4bc4; stroke-width: 3; transition: scale 0.15s; pointer-events: none }
.arrows { fill: #6d4bc4; stroke: #fff; stroke-width: 1.5; display: none; pointer-events: none }
.lit .head { scale: 1.4 }
.lit .arrows { display: inline }
