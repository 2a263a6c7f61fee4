// The two handles, which are fixed to the feet of the lowest strips as they are on scissors.
import ../pointing
import ../rules/linkage { Linkage }
import ../rules/strip { Strip }
import ./svg { placement }

pub view Handles(legs: Linkage) {
  <Handle strip={legs.cells[0].from_right} inward={-1.0}/>
  <Handle strip={legs.cells[0].from_left} inward={1.0}/>
}

pub view HandleMargins(legs: Linkage) {
  <Margin strip={legs.cells[0].from_right} inward={-1.0}/>
  <Margin strip={legs.cells[0].from_left} inward={1.0}/>
}

// `inward` is the way along x that squeezes this handle.
view Handle(strip: Strip, inward: F64) {
  shank = "M 0 0 H 52 Q 74 0 92 14"

  <g
    class="handle"
    class.left={inward > 0.0}
    transform={fixed_to(strip, inward)}
    on.pointerdown={pointing.press(:handle(inward), event)}
    on.pointermove={}
  >
    <path class="shank outline" d={shank}/>
    <path class="shank" d={shank}/>
    <ellipse class="ring outline" cx="116" cy="22" rx="26" ry="19"/>
    <ellipse class="ring" cx="116" cy="22" rx="26" ry="19"/>
    // The hole in the ring is part of the handle, even with a dog behind it.
    <ellipse class="target" cx="116" cy="22" rx="26" ry="19"/>
  </g>
}

view Margin(strip: Strip, inward: F64) {
  <circle
    class="margin"
    class.left={inward > 0.0}
    transform={fixed_to(strip, inward)}
    cx="112"
    cy="22"
    r="44"
    on.pointerdown={pointing.press(:handle(inward), event)}
    on.pointermove={}
  />
}

fn fixed_to(strip: Strip, inward: F64) -> Text {
  "{placement(strip.foot, (strip.foot - strip.head).angle())} scale(1 {inward})"
}
