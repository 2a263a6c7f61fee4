// The two handles, which are fixed to the feet of the lowest strips as they are on scissors.
import ../pieces { Side }
import ../rules/linkage { Linkage }
import ./grabbable { Grabbable }
import ./svg { placement }

pub view Handles(legs: Linkage) {
  <Handle side={:right} transform={fixed_to(legs, :right)}/>
  <Handle side={:left} transform={fixed_to(legs, :left)}/>
}

pub view HandleMargins(legs: Linkage) {
  <Margin side={:right} transform={fixed_to(legs, :right)}/>
  <Margin side={:left} transform={fixed_to(legs, :left)}/>
}

view Handle(side: Side, transform: Str) {
  shank = "M 0 0 H 52 Q 74 0 92 14"

  <Grabbable piece={:handle(side)} class="handle {side.name}" transform={transform}>
    <path class="shank outline" d={shank}/>
    <path class="shank" d={shank}/>
    <ellipse class="ring outline" cx="116" cy="22" rx="26" ry="19"/>
    <ellipse class="ring" cx="116" cy="22" rx="26" ry="19"/>
    // The hole in the ring is part of the handle, even with a dog behind it.
    <ellipse class="target" cx="116" cy="22" rx="26" ry="19"/>
  </Grabbable>
}

view Margin(side: Side, transform: Str) {
  <Grabbable
    piece={:handle(side)}
    is_margin={true}
    class="margin {side.name}"
    transform={transform}
  >
    <circle cx="112" cy="22" r="44"/>
  </Grabbable>
}

fn fixed_to(legs: Linkage, side: Side) -> Text {
  strip = if side == :left { legs.cells[0].from_left } else { legs.cells[0].from_right }
  "{placement(strip.foot, (strip.foot - strip.head).angle())} scale(1 {side.inward})"
}
