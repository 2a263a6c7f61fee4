.controls { grid-area: controls; display: flex; flex-wrap: wrap; gap: 8px 12px; align-items: center }
.squeezer { display: flex; flex: 1 1 340px; min-width: 0; gap: 12px; align-items: center }
.squeezer input { flex: 1; min-width: 0 }
.extras { display: flex; flex: 0 1 auto; flex-wrap: wrap; justify-content: center; gap: 4px; align-items: center; margin: 0 auto }
.extras label { margin-inline: 4px }
button, label { white-space: nowrap }

.plaque {
  display: grid;
  grid-template-columns: auto 1fr auto;
  gap: 0 0.9em;
  align-items: baseline;
  padding: 0.2em 0.9em 0.3em;
  background: #f6e3b8;
  color: var(--ink);
  font-variant-numeric: tabular-nums;
  line-height: 1.3;
  white-space: nowrap;
}

.plaque p { margin: 0 }
.plaque strong { font: bold 1.9em var(--font-heading) }
#limit { font-weight: 600 }
#limit.stopped { color: #b81f1a }
#limit::before {
  content: "";
  display: inline-block;
  width: 0.75em;
  height: 0.75em;
  margin-right: 0.45em;
  border-radius: 50%;
  background: var(--tight);
}
#limit.stopped::before { background: var(--stopped) }

#run { margin: 0; padding: 0.2em 0.9em; background: #ecd297; color: var(--ink); font-weight: 600; line-height: 1.3 }
#run.won { background: #17733a; color: #fff }
#run.stung, #run.rivet_moved { background: #a5390a; color: #fff }

@media (max-width: 1100px) {
  #run { font-size: 12px }
  .plaque { grid-template-columns: 1fr auto; align-items: center; font-size: 12px }
  #height { grid-row: span 2 }
  #travel, #limit { text-align: right }
}

/* This goes with the same query in style.css, which leaves room for the slider under the scene. */
@media (min-width: 660px) and (max-width: 860px) and (max-height: 480px) {
  .squeezer { position: fixed; inset: auto auto 0 0; width: var(--scene-width); height: 48px; gap: 8px; padding-left: 8px }
}
