header { display: flex; align-items: center; justify-content: space-between; margin-bottom: 6px }
.stepper { display: flex; align-items: center; gap: 4px }
output { min-width: 4.2em; text-align: center; font-variant-numeric: tabular-nums }

ol { margin: 0; padding: 0; list-style: none }
.legend, li {
  display: grid;
  grid-template-columns: 26px minmax(0, 1fr) 42px 38px;
  gap: 6px;
  align-items: center;
  margin: 0;
  padding: 0 6px;
  border-radius: 6px;
  font-size: 0.8125rem;
  font-variant-numeric: tabular-nums;
  text-align: right;
}
.legend { color: var(--muted-foreground); font-size: 0.75rem }
.legend > :first-child, .cell { text-align: left }
.turns { display: flex; align-items: center; justify-content: space-between }

.tightest { background: color-mix(in srgb, var(--tight) 35%, transparent); font-weight: 700 }
.stopped { background: color-mix(in srgb, var(--stopped) 28%, transparent) }

.picked { --muted-foreground: var(--ink); --slot: #fff9; background: var(--picked); color: var(--ink) }
.picked.tightest { box-shadow: inset 0 0 0 2px var(--tight), inset 0 0 0 3px var(--ink) }
.picked.stopped { box-shadow: inset 0 0 0 2px var(--stopped), inset 0 0 0 3px var(--ink) }

/* Each slider is drawn as a slot with a rivet in it, and a tick at its center. */
input {
  appearance: none;
  width: 100%;
  height: 26px;
  min-height: 0;
  margin: 0;
  background: linear-gradient(var(--muted-foreground) 0 0) center / 1.5px 16px no-repeat;
  cursor: ew-resize;
}
input::-webkit-slider-runnable-track { height: 6px; border-radius: 3px; background: var(--slot) }
input::-moz-range-track { height: 6px; border-radius: 3px; background: var(--slot) }
input::-moz-range-progress { background: none }
input::-webkit-slider-thumb {
  appearance: none;
  width: 16px;
  height: 16px;
  margin-top: -5px;
  border: 2px solid var(--ink);
  border-radius: 50%;
}
input::-moz-range-thumb { width: 12px; height: 12px; border: 2px solid var(--ink) }

@media (pointer: coarse) {
  input { height: 36px }
}

/* On a laptop, the rows share the height that there is. The panel only scrolls once they're 18px. */
@media (min-width: 1200px) and (max-height: 940px) {
  .cells { display: flex; flex-direction: column; min-height: calc(44px + var(--rows) * 18px) }
  header { margin-bottom: 0 }
  ol { display: flex; flex-direction: column; min-height: 0 }
  li { grid-template-rows: minmax(0, 1fr); min-height: 0 }
  input { max-height: 100% }
}
