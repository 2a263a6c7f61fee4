.controls { grid-area: controls; display: flex; flex-wrap: wrap; gap: 8px 12px; align-items: center }
.squeezer { display: flex; flex: 1 1 340px; gap: 12px; align-items: center }
.squeezer input { flex: 1; min-width: 0 }
.extras { display: flex; flex: 0 1 auto; gap: 4px; align-items: center; margin: 0 auto }
.extras label { margin-left: 8px }
button, label { white-space: nowrap }

.plaque {
  position: absolute;
  top: 12px;
  left: 12px;
  min-width: 13.5em;
  padding: 0.6em 0.9em 0.75em;
  border-radius: 10px;
  background: #fffcf4;
  color: var(--ink);
  font-variant-numeric: tabular-nums;
  line-height: 1.3;
  pointer-events: none;
}

.plaque p { margin: 0 }
.plaque strong { font: bold 1.9em var(--font-heading) }
#limit { margin-top: 0.45em; font-weight: 600 }
#limit.stopped { color: #b81f1a }
#limit::before {
  content: "";
  display: inline-block;
  width: 0.75em;
  height: 0.75em;
  margin-right: 0.45em;
  border-radius: 50%;
  background: var(--tight);
}
#limit.stopped::before { background: var(--stopped) }

@media (max-width: 1100px) {
  .plaque { top: 8px; left: 8px; font-size: 11px }
}
