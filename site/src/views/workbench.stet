// The panel beside the stage, where linkages are built.
import icons { Icon }
import widgets/tabs
import ../play
import ../pointers
import ../rules/design { Part, Play, most_play }
import ../workshop
import ./cells { Cells }
import ./close_up { CloseUp }
import ./errand_card { ErrandCard }
import ./shape_picker { ShapePicker }
import ./slider { Slider }

const parts: List<Part> = [:legs, :leash(:frank), :leash(:fifi), :leash(:bean)]

pub view Workbench() {
  live linkage = play.toy.linkage(workshop.part)
  live locked_tabs: List<Int> = if workshop.is_on_errand { [1, 2, 3] } else { [] }

  <section class="workbench" aria-label="Workbench">
    <tabs.Tabs
      id="parts"
      aria-label="Legs and leashes"
      items={parts}
      selected={workshop.part}
      disabled={@locked_tabs}
      on.select={workshop.select(value)}
    >
      view label(part) {
        match part {
          :legs => <span class="swatch">"Legs"</span>
          :leash(pup) => <span class="swatch paint-{pup.name}">"{pup.title}"</span>
        }
      }
    </tabs.Tabs>
    <tabs.Panel id="parts" class="part">
      <ShapePicker/>
      <Cells linkage={@linkage}/>
      <CloseUp linkage={@linkage} picked={pointers.picked}/>
    </tabs.Panel>
    if workshop.errand is some(errand) { <ErrandCard errand={errand}/> } else { <Looseness/> }
    <footer>
      <button
        class="ghost small"
        disabled={not workshop.can_undo}
        on.click={workshop.undo_change()}
      >
        <Icon name={icons.undo_2}/>"Undo"
      </button>
      <button
        class="ghost small"
        disabled={not workshop.can_redo}
        on.click={workshop.redo_change()}
      >
        <Icon name={icons.redo_2}/>"Redo"
      </button>
      <button class="ghost small end" on.click={workshop.start_over()}>"Start over"</button>
    </footer>
  </section>
}

view Looseness() {
  live tenths = workshop.design.play

  <div class="looseness">
    <h2>"Loosen every rivet"</h2>
    <small id="play">
      if @tenths == 0 { "Snug" } else { "±{(F64(@tenths) / 10.0).to_fixed(1)}%" }
    </small>
    <small id="sway">"{(play.toy.swayed_by() / 10.0).to_fixed(0)} cm of sway"</small>
    <Slider
      class="slider"
      aria-label="Loosen every rivet"
      min="0"
      max={most_play}
      position={@tenths}
      on.slide={if Play.of(value) is some(it) { workshop.set_play(it) }}
      on.finish={workshop.end_slide()}
    />
  </div>
}
