// The picked cell, or else the tightest, enlarged and upright. A wedge shows how far it has left to
// close.
import ../rules/cell { Shift, crossing_degrees, limit_cosine, turn_degrees }
import ../rules/cross { Cross }
import ../rules/linkage { Linkage }
import ../rules/pick { Picked }
import ../rules/point { Point }
import ../rules/strip { Strip }
import ./svg { path_through }

pub view CloseUp(linkage: Linkage, picked: Picked?) {
  live opening = linkage.opening

  <div class="close-up" class.stopped={@opening.is_stopped} class.picked={picked is not none}>
    <Enlargement cross={picked?.cross else linkage.tightest_cell()}/>
    <div class="caption">
      if picked is some(shown) {
        <div class="over">
          <h2>"Cell {shown.cell + 1}"</h2>
          <Facts linkage={linkage} shift={shown.shift}/>
        </div>
      }
      // These keep their room while a cell is picked, since other words might wrap differently.
      <div class="usual">
        <h2>"Tightest: cell {@opening.tightest + 1}"</h2>
        <Facts linkage={linkage} shift={linkage.tightest_shift()}/>
      </div>
    </div>
  </div>
}

// The figures of the cell whose rivet has this shift.
view Facts(linkage: Linkage, shift: Shift) {
  live opening = linkage.opening
  live left_arm = (0.5 + shift) * linkage.strip_length
  live right_arm = linkage.strip_length - @left_arm
  live is_at_limit = @opening.is_stopped and shift.abs() >= linkage.tightest_shift().abs()

  <dl>
    <dt>"Arms"</dt>
    <dd>"{@left_arm.to_fixed(1)} and {@right_arm.to_fixed(1)} mm"</dd>
    <dt>"Curl"</dt>
    <dd>{describe_turn(turn_degrees(shift, @opening.gap))}</dd>
    <dt>"Angle"</dt>
    <dd>
      "{crossing_degrees(shift, @opening.gap).to_fixed(0)}°, "
      if @is_at_limit { "at its limit" } else { "stops at 37°" }
    </dd>
  </dl>
}

fn describe_turn(degrees: F64) -> Text {
  if degrees.abs() < 0.5 { return "none" }
  "{degrees.abs().to_fixed(0)}° " + (if degrees > 0.0 { "clockwise" } else { "counterclockwise" })
}

view Enlargement(cross: Cross) {
  // The strips have the same length, so their sum points along the middle of the cell.
  live axis =
    (cross.from_left.head - cross.from_left.foot) + (cross.from_right.head - cross.from_right.foot)
  live upright = Point { y: 1.0 }.angle() - @axis.angle()

  limit = limit_cosine.acos() / 2.0
  wedge = [Point { y: -56.0 }.turned(-limit), Point {}, Point { y: -56.0 }.turned(limit)]

  <svg viewBox="-70 -68 140 136" aria-hidden="true">
    <g transform="scale(1 -1)">
      <path class="wedge" d={path_through(wedge)}/>
      <Slotted strip={cross.from_right} turn={@upright}/>
      <Slotted strip={cross.from_left} turn={@upright}/>
      <circle r="4.5"/>
    </g>
  </svg>
}

// A strip that's turned about its rivet, and scaled to a length of 100.
view Slotted(strip: Strip, turn: F64) {
  scale = 100.0 / strip.foot.distance_to(strip.head)
  foot = (strip.foot - strip.middle).turned(turn) * scale
  head = (strip.head - strip.middle).turned(turn) * scale
  quarter = (head - foot) / 4.0

  <path class="edge" d={path_through([foot, head])}/>
  <path class="paint" d={path_through([foot, head])}/>
  <path class="slot" d={path_through([foot + quarter * 1.4, head - quarter * 1.4])}/>
  <path class="slot" d="{path_through([foot])} h 0 {path_through([head])} h 0"/>
}
