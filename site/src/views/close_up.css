.close-up {
  display: grid;
  grid-template-columns: 104px 1fr;
  gap: 12px;
  align-items: center;
  padding: 6px;
  border-radius: 10px;
  background: var(--muted);
}

.caption { position: relative }
.over { position: absolute; inset: 50% 0 auto; translate: 0 -50% }
.picked .usual { visibility: hidden }

dl {
  display: grid;
  grid-template-columns: auto 1fr;
  gap: 1px 10px;
  margin: 4px 0 0;
  font-size: 0.8125rem;
  font-variant-numeric: tabular-nums;
}
dt { color: var(--muted-foreground); font-weight: normal }
dd { margin: 0 }

svg { width: 100%; border-radius: 7px; background: #fffaf0 }
path { fill: none; stroke-linecap: round }
.wedge { fill: var(--stopped); opacity: 0.25 }
.edge { stroke: var(--ink); stroke-width: 13 }
.paint { stroke: var(--tight); stroke-width: 10 }
.stopped .paint { stroke: var(--stopped) }
.picked .paint { stroke: var(--picked) }
.slot { stroke: var(--ink); stroke-width: 3.5 }
circle { fill: #fff3cf; stroke: var(--ink); stroke-width: 1.5 }

/* On the smallest phones every line may wrap, and all of them still have to fit. */
@media (max-width: 359px) { .over dl { line-height: 1.1 } }

@media (min-width: 1200px) and (max-height: 940px) {
  .close-up { grid-template-columns: 82px 1fr; padding: 4px 6px; line-height: 1.3 }
  dl { margin-top: 2px }
}
