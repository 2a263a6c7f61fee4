// The walker is a stiff body on top of one linkage, whose two zigzags are his two legs.
import ./body
import ./cell { Shift, folded_gap }
import ./linkage { Linkage, higher_base_lifts_heads }
import ./opening { Squeeze, open }
import ./point { Point }
import ./strip { Length }

must not panic

pub const leg_strip_length: Length = 100.0
const ankle_height = 20.0
const hat_radius = 16.0

// How far the drawing reaches beyond the end of a strip. The top cell's ends are in his shorts.
const strip_radius = 6.0
const shorts_radius = 11.5

// A bow is tried in steps of this many radians, which add up to more than a full turn.
const bow_step = 0.005
const most_bow_steps = 1300

// Each of these is a place on his body, measured from his hip while he stands up straight.
pub table Landmark | x: F64 | y: F64 {
  belly            | 0.0    | 25.0
  head             | 4.0    | 96.0
  hat              | 0.0    | 140.0
  front_hand       | 72.0   | 48.0
  back_hand        | -68.0  | 44.0
}

// How far his shoes are off the pavement.
pub type Lift = F64 where 0.0 <= it <= 1.5e4

pub type Walker {
  pub readonly legs: Linkage,
  pub readonly hip: Point,
  pub readonly tilt: F64,
  pub readonly lift: Lift,
}
  claim @hip.is_within(3e4)
  claim @legs.cells[0].stands_at(ankle_height + @lift)
  // No part of him is in the pavement, and if his shoes are off it then some other part is on it.
  claim is_above(@legs, @hip, @tilt, -1e-6)
  claim @lift == 0.0 or not is_above(@legs, @hip, @tilt, 1e-6)

// Whether his knees, his shorts and his body are all above this height.
spec fn is_above(legs: Linkage, hip: Point, tilt: F64, height: F64) -> Bool {
  hip.y + body.underside(tilt) > height
    and every index in 0..legs.cells.size { knee_height(legs, index) > height }
}

// `bow` is how far he tries to bend forward from the hip, in radians. Only a cell may stop a
// linkage, so if his legs curl down as far as the pavement, they go on opening and push his shoes
// into the air.
pub fn Walker.new(shifts: [Shift], squeeze: Squeeze, bow: F64 = 0.0) -> Walker {
  require 1 <= shifts.size <= 100

  claim identical(result.legs.shifts, shifts)
    and identical(result.legs.opening, open(shifts, squeeze))

  standing = legs_at(shifts, squeeze, 0.0)
  heads = standing.heads()
  hip = standing.top_knot()
  knee = lowest_knee(standing)
  tilt = bent_over(knee, hip, (heads.right - heads.left).angle(), bow)
  lift = lift_for(knee, hip, tilt)
  spec unlifted = standing
  legs = if lift > 0.0 { legs_at(shifts, squeeze, lift) } else { standing }
  proof lifting_lifts_knees(shifts, squeeze, lift)
  proof lift_lands_him(unlifted, legs, hip, tilt, lift)
  Walker { legs, hip: hip + Point { y: lift }, tilt, lift }
}

// Bending his body can't push his shoes into the air. The swing that a bow gives to loose rivets
// could, and bow_guard.stet sees to that.
pub proof fn bowing_on_still_rivets_never_lifts_him(shifts: [Shift], squeeze: Squeeze, bow: F64) {
  require 1 <= shifts.size <= 100

  claim Walker(shifts, squeeze, bow: bow).lift <= Walker(shifts, squeeze).lift
}

// His tilt when he has bowed as far as was asked, or until bowing further would push him up.
fn bent_over(knee: F64, hip: Point, upright: F64, bow: F64) -> F64 {
  proved require knee.abs() <= 1.4e4, hip.is_within(1.3e4)

  claim lift_for(knee, hip, result) <= lift_for(knee, hip, upright)
  claim if bow == 0.0 { identical(result, upright) }

  var tilt = upright
  for step in 0..most_bow_steps {
    bent = F64(step) * bow_step
    if bent >= bow { break }
    further = upright - min(bent + bow_step, bow)
    if lift_for(knee, hip, further) > lift_for(knee, hip, tilt) { break }
    tilt = further
  }

  tilt
}

// How far he would be sunk in the pavement if his shoes stayed on it.
fn lift_for(knee: F64, hip: Point, tilt: F64) -> Lift {
  proved require knee.abs() <= 1.4e4, hip.is_within(1.3e4)

  max(-min(knee, hip.y + body.underside(tilt)), 0.0)
}

fn legs_at(shifts: [Shift], squeeze: Squeeze, lift: Lift) -> Linkage {
  require 1 <= shifts.size <= 100

  claim result.cells[0].stands_at(ankle_height + lift)

  Linkage(shifts, squeeze, leg_strip_length, base: Point { y: ankle_height + lift })
}

pub fn Walker.place_of(self, landmark: Landmark) -> Point {
  claim result.is_within(4e4)

  @hip + landmark.offset(@tilt)
}

fn Landmark.offset(self, tilt: F64) -> Point {
  claim result.is_within(300.0)

  Point { x: @x, y: @y }.turned(tilt)
}

// The height of the lowest point that's drawn at the heads of one cell.
fn knee_height(legs: Linkage, index: Int) -> F64 {
  proved require 0 <= index < legs.cells.size

  radius = if index == legs.cells.size - 1 { shorts_radius } else { strip_radius }
  legs.cells[index].lowest_head() - radius
}

fn lowest_knee(legs: Linkage) -> F64 {
  proved require legs.is_near_zero()

  claim result.abs() <= 1.4e4
  claim every index in 0..legs.cells.size { result <= knee_height(legs, index) <= 1.4e4 }
  claim any index in 0..legs.cells.size { result == knee_height(legs, index) }

  var least = knee_height(legs, 0)
  for index in 1..legs.cells.size { least = min(least, knee_height(legs, index)) }

  least
}

// Points that he stays close to, from his ankles to his hat.
pub fn Walker.outline(self) -> List<Point> {
  @legs.strip_ends() + Landmark.all.map(landmark => @place_of(landmark))
}

// From the pavement to the top of his hat, or to whatever is higher when he's bent over.
pub fn Walker.height(self) -> F64 {
  hat_top = @place_of(:hat).y + hat_radius
  max(hat_top, @outline().map(point => point.y).max() else hat_top)
}

// How much closer together his ankles are than when he's folded flat.
pub fn Walker.squeezed_by(self) -> F64 { (folded_gap - @legs.opening.gap) * leg_strip_length }

// These show that a lift of as much as he has sunk leaves him resting on the pavement.
proof fn lift_lands_him(standing: Linkage, lifted: Linkage, hip: Point, tilt: F64, lift: F64) {
  require standing.is_near_zero(), hip.is_within(1.3e4), are_knees_lifted(standing, lifted, lift)
  require lift == lift_for(lowest_knee(standing), hip, tilt)

  spec raised = hip + Point { y: lift }
  claim raised.is_within(3e4) and is_above(lifted, raised, tilt, -1e-6)
  claim lift == 0.0 or not is_above(lifted, raised, tilt, 1e-6)

  lift_lands_body(hip.y, body.underside(tilt), lift)
  prove every index in 0..lifted.cells.size {
    knee_height(lifted, index) > -1e-6
      and (knee_height(standing, index) != -lift or knee_height(lifted, index) <= 1e-6)
  } by {
    lift_lands_knee(knee_height(standing, index), knee_height(lifted, index), lift)
  }
}

proof fn lift_lands_body(hip: F64, underside: F64, lift: F64) {
  require hip.abs() <= 1.3e4, underside.abs() <= 400.0, 0.0 <= lift <= 1.5e4
  require -lift <= hip + underside

  claim hip + lift + underside > -1e-6
  claim if hip + underside == -lift { hip + lift + underside <= 1e-6 }
}

proof fn lift_lands_knee(low: F64, high: F64, lift: F64) {
  require -lift <= low <= 1.4e4, 0.0 <= lift <= 1.5e4, high.is_near(low + lift, 1e-8)

  claim high > -1e-6 and (low != -lift or high <= 1e-6)
}

proof fn lifting_lifts_knees(shifts: [Shift], squeeze: Squeeze, lift: Lift) {
  require 1 <= shifts.size <= 100

  spec (standing, lifted) = (legs_at(shifts, squeeze, 0.0), legs_at(shifts, squeeze, lift))
  claim are_knees_lifted(standing, lifted, lift)

  higher_base_lifts_heads(shifts, squeeze, leg_strip_length, ankle_height, lift)
  knees_follow_heads(standing, lifted, lift)
}

proof fn knees_follow_heads(standing: Linkage, lifted: Linkage, lift: Lift) {
  require standing.is_near_zero(), lifted.cells.size == standing.cells.size
  require every index, cell in lifted.cells {
    cell.lowest_head().is_near(standing.cells[index].lowest_head() + lift, 1e-9)
  }

  claim are_knees_lifted(standing, lifted, lift)

  prove every index in 0..lifted.cells.size {
    knee_height(lifted, index).is_near(knee_height(standing, index) + lift, 1e-8)
  } by {
    lifting_keeps_radius(
      standing.cells[index].lowest_head(),
      lifted.cells[index].lowest_head(),
      lift,
    )
  }
}

proof fn lifting_keeps_radius(low: F64, high: F64, lift: F64) {
  require low.abs() <= 1.3e4, 0.0 <= lift <= 2e4, high.is_near(low + lift, 1e-9)

  claim (high - strip_radius).is_near(low - strip_radius + lift, 1e-8)
  claim (high - shorts_radius).is_near(low - shorts_radius + lift, 1e-8)
}

spec fn are_knees_lifted(standing: Linkage, lifted: Linkage, lift: F64) -> Bool {
  lifted.cells.size == standing.cells.size and every index in 0..lifted.cells.size {
    knee_height(lifted, index).is_near(knee_height(standing, index) + lift, 1e-8)
  }
}
