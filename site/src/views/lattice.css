/* --size is a hundredth of a strip's length, so that legs and leashes have the same proportions. */
.lattice { pointer-events: none }
path { fill: none; stroke-linecap: round }
.edge { stroke: var(--ink); stroke-width: calc(var(--size) * 11 + 1px) }
.paint { stroke: var(--deep-strip); stroke-width: calc(var(--size) * 9 - 0.5px) }

/* A zigzag changes layers from one cell to the next, and keeps its color all the way. */
.front .even, .back .odd { stroke: var(--pale-strip) }

.rivets.edge { stroke-width: calc(var(--size) * 8.5) }
.rivets.brass { stroke: #fff3cf; stroke-width: calc(var(--size) * 6) }

.tightest { stroke: var(--tight) }
.stopped .tightest { stroke: var(--stopped) }
.picked { stroke: var(--picked) }
.rim .edge { stroke-width: calc(var(--size) * 24 + 1px) }
.rim .paint { stroke-width: calc(var(--size) * 23 - 0.5px) }
.halo circle { fill: var(--tight); stroke: none; opacity: 0.22; transition: scale 0.2s, opacity 0.2s }
.stopped .halo circle {
  fill: #fff;
  fill-opacity: 0.7;
  stroke: var(--stopped);
  stroke-width: calc(var(--size) * 3);
  stroke-dasharray: calc(var(--size) * 7) calc(var(--size) * 5.5);
  opacity: 1;
  scale: 1.4;
}
