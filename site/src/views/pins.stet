// A ring around each center rivet of a linkage, by which it can be dragged along its slots.
import ../grip
import ../picking
import ../rules/design { Part }
import ../rules/linkage { Linkage }
import ../rules/pick { Cue }
import ./svg { placement }

pub view Pins(part: Part, linkage: Linkage) {
  // The rings shrink as the linkage folds, so that they don't cover each other.
  live cell_height = (1.0 - linkage.opening.gap * linkage.opening.gap).sqrt() * linkage.strip_length
  live reach = min(@cell_height / 2.0, 28.0)

  fn cue(cell: Size, event: PointerEvent) -> Cue {
    Cue { way: :pointer, place: :rivet, part, cell, pointer: event.id }
  }

  <g class="pins">
    for cell, cross in linkage.cells key cell {
      across = (cross.from_right.foot - cross.from_left.foot).direction()
      <g
        class="pin"
        transform={placement(cross.from_left.middle, across.angle())}
        on.pointerdown={grip.grab_rivet(part, cell, across, event)}
        on.pointerenter={picking.begin(cue(cell, event))}
        // A ring can pass from one leash to another while the pointer is in it.
        on.pointermove={picking.begin(cue(cell, event))}
        on.pointerleave={picking.end(cue(cell, event))}
      >
        <circle class="target" r={@reach.to_fixed(0)}/>
        <circle class="head" r={min(@reach, linkage.strip_length * 0.07).to_fixed(1)}/>
        <path class="arrows" d="M -15 -6 L -24 0 L -15 6 Z M 15 -6 L 24 0 L 15 6 Z"/>
      </g>
    }
  </g>
}
