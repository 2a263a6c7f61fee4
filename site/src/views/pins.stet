// A ring around each center rivet that can be dragged along its slots.
import ../pieces { rivet_label, rivet_pressed }
import ../pointers
import ../rules/pin { Pin, half_ink }
import ./svg { placement }

pub view Pins() {
  <Catcher>
    if not pieces.leash_pins.is_empty() { <Heads pins={pieces.leash_pins}/> }
    <Heads pins={pieces.leg_pins}/>
  </Catcher>
}

pub view PinMargins() {
  <Catcher>
    for index, pin in pieces.pins key index {
      <circle class="margin" transform={placement(pin.place)} r={pin.reach.to_fixed(1)}/>
    }
  </Catcher>
}

view Catcher(children: view()) {
  <g
    class="catcher"
    data-piece={rivet_label}
    on.pointerdown={pointers.press(rivet_pressed(event), event)}
    on.pointerenter={pointers.move_over_rivets(event)}
    on.pointermove={pointers.move_over_rivets(event)}
    on.pointerleave={pointers.leave_rivets(event)}
  >
    children()
  </g>
}

view Heads(pins: List<Pin>) {
  <g class="pins">
    for pin in pins key pin.cell {
      <g
        class="pin"
        class.lit={pointers.lit_rivets.any(cue => cue.part == pin.part and cue.cell == pin.cell)}
        transform={placement(pin.place, pin.across.angle())}
      >
        <circle class="target" r={pin.head.to_fixed(1)}/>
        <circle class="head" r={(pin.head - half_ink).to_fixed(1)}/>
        <path class="arrows" d="M -15 -6 L -24 0 L -15 6 Z M 15 -6 L 24 0 L 15 6 Z"/>
      </g>
    }
  </g>
}
