// A slider for each rivet of the linkage that's being worked on.
import icons { Icon }
import ../pointers
import ../rules/cell { crossing_degrees }
import ../rules/design { Notch, Notches, Part, most_notches }
import ../rules/linkage { Linkage }
import ../rules/pick { Cue, Way }
import ../workshop
import ./slider { Slider }

pub view Cells(linkage: Linkage) {
  live count = workshop.notches.size

  <div class="cells" style.--rows={@count}>
    <header>
      <h2>
        match workshop.part {
          :legs => "Rivets in his legs"
          :leash(pup) => "Rivets in {pup.title}’s leash"
        }
      </h2>
      <div class="stepper">
        <button
          class="icon small"
          aria-label="Remove a cell"
          disabled={not workshop.can_remove_cell}
          on.click={workshop.remove_cell()}
        >
          <Icon name={icons.minus}/>
        </button>
        <output id="cell-count">"{@count} cells"</output>
        <button
          class="icon small"
          aria-label="Add a cell"
          disabled={not workshop.can_add_cell}
          on.click={workshop.add_cell()}
        >
          <Icon name={icons.plus}/>
        </button>
      </div>
    </header>
    <div class="legend" aria-hidden="true">
      <span>"Cell"</span>
      <span class="turns"><Icon name={icons.rotate_ccw}/>"Curl"<Icon name={icons.rotate_cw}/></span>
      <span>"Shift"</span>
      <span>"Angle"</span>
    </div>
    // Each linkage gets new rows, since one that's moved never hears that the pointer has left it.
    <ol key={workshop.part}>
      for (cell, notch) in rows(workshop.part, workshop.notches) key cell {
        <Row cell={cell} notch={notch} linkage={linkage}/>
      }
    </ol>
  </div>
}

// The rows are in the order of the picture, where legs go up and leashes go down.
fn rows(part: Part, notches: Notches) -> List<(Size, Notch)> {
  from_handles = List.filled_by(notches.size, cell => (Size(cell), notches[cell]))
  if part == :legs { from_handles.reversed() } else { from_handles }
}

view Row(cell: Size, notch: Notch, linkage: Linkage) {
  live is_tightest = cell == linkage.opening.tightest

  // A new cell joins the toy at the next frame, and has no angle until then.
  live angle = linkage.shifts.get(cell).map(shift => crossing_degrees(shift, linkage.opening.gap))

  fn cue(way: Way, pointer: Int = 0) -> Cue { Cue { way, part: workshop.part, cell, pointer } }

  <li
    class.tightest={@is_tightest}
    class.stopped={@is_tightest and linkage.opening.is_stopped}
    class.picked={pointers.picked_cell == cell}
    on.pointerenter={pointers.land_on_row(cue(:pointer, pointer: event.id), event)}
    on.pointerleave={pointers.end_on_row(cue(:pointer, pointer: event.id))}
  >
    <span class="cell">{cell + 1}</span>
    <Slider
      class="slider"
      aria-label="Rivet {cell + 1}"
      min={-most_notches}
      max={most_notches}
      position={notch}
      on.slide={if Notch.of(value) is some(it) { workshop.set_notch(workshop.part, cell, it) }}
      on.finish={workshop.end_slide()}
      on.pointerdown={
        if event.button == 0 { pointers.land_on_row(cue(:drag, pointer: event.id), event) }
      }
      on.grab={pointers.begin_on_row(cue(:drag, pointer: value.id))}
      on.pointerup={pointers.end_on_row(cue(:drag, pointer: event.id))}
      on.pointercancel={pointers.end_on_row(cue(:drag, pointer: event.id))}
      on.focus={pointers.begin_on_row(cue(:focus))}
      on.blur={pointers.end_on_row(cue(:focus))}
    />
    <span class="notch">
      if notch > 0 { "+{notch}%" } else if notch < 0 { "−{-notch}%" } else { "0" }
    </span>
    <span class="angle">
      if @angle is some(degrees) { "{degrees.to_fixed(0)}°" }
    </span>
  </li>
}
