.workbench {
  grid-area: workbench;
  display: flex;
  flex-direction: column;
  gap: 10px;
  min-height: 0;
  padding: 6px 14px 12px;
  border: 1px solid var(--border);
  border-radius: 14px;
  background: var(--card);
}

.workbench :global([role="tablist"]) { flex: none }
.workbench :global([role="tab"]) { flex: 1; justify-content: center }
.swatch::before {
  content: "";
  display: inline-block;
  width: 0.7em;
  height: 0.7em;
  margin-right: 0.45em;
  rotate: 45deg;
  border: 2.5px solid var(--deep-strip);
}

.part { display: grid; flex: 1; align-content: start; gap: 12px; min-height: 0; overflow-y: auto; margin: 0 -6px; padding: 2px 6px }

@media (max-width: 860px) { .part { flex: none } }

.workbench :global(h2) { margin: 0; font-size: 1rem }
small { color: var(--muted-foreground); font-variant-numeric: tabular-nums }

.looseness { display: grid; grid-template-columns: auto 1fr auto; gap: 2px 8px; align-items: baseline }
.looseness input { grid-column: 1 / -1 }

footer { display: flex; gap: 2px; margin: -4px -6px -6px }

/* On a laptop, all that's around the rows of rivets gives way a little, and then the rows do. */
@media (min-width: 1200px) and (max-height: 940px) {
  .workbench { gap: 6px }
  .part { display: flex; flex-direction: column; gap: 6px }
}
