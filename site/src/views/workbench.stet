// The panel beside the stage, where linkages are built.
import ../rules/design { most_play }
import ../workshop

pub view Workbench() {
  <section class="workbench" aria-label="Workbench">
    <Looseness/>
  </section>
}

view Looseness() {
  live play = workshop.design.play

  <div class="looseness">
    <h2>"Loosen every rivet"</h2>
    <small id="play">
      if @play == 0 { "Snug" } else { "±{(F64(@play) / 10.0).to_fixed(1)}% of a strip" }
    </small>
    <input
      type="range"
      aria-label="Loosen every rivet"
      min="0"
      max={most_play}
      value={@play}
      on.input={workshop.set_play(value)}
    />
  </div>
}
