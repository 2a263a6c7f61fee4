// The walker is a stiff body on top of one linkage, whose two zigzags are his two legs.
import ./body
import ./cell { Shift, folded_gap }
import ./linkage { Linkage, higher_base_lifts_heads }
import ./opening { Squeeze, open }
import ./point { Point }
import ./strip { Length }

must not panic

pub const leg_strip_length: Length = 100.0
const ankle_height = 20.0
const hat_radius = 16.0

// How far the drawing reaches beyond the end of a strip. The top cell's ends are in his shorts.
const strip_radius = 6.0
const shorts_radius = 11.5

// A bow is tried in steps of this many radians, which add up to more than a full turn.
const bow_step = 0.005
const most_bow_steps = 1300

// Each of these is a place on his body, measured from his hip while he stands up straight.
pub table Landmark | x: F64 | y: F64 {
  belly            | 0.0    | 25.0
  head             | 4.0    | 96.0
  hat              | 0.0    | 140.0
  front_hand       | 72.0   | 48.0
  back_hand        | -68.0  | 44.0
}

// `lift` is how far his shoes are off the pavement.
pub type Walker {
  pub readonly legs: Linkage,
  pub readonly hip: Point,
  pub readonly tilt: F64,
  pub readonly lift: F64,
}
  claim @hip.is_within(3e4) and @lift >= 0.0
  claim @legs.cells[0].stands_at(ankle_height + @lift)
  // No part of him is in the pavement, and if his shoes are off it then some other part is on it.
  claim is_above(@legs, @hip, @tilt, -1e-6)
  claim @lift == 0.0 or not is_above(@legs, @hip, @tilt, 1e-6)

// Whether his knees, his shorts and his body are all above this height.
spec fn is_above(legs: Linkage, hip: Point, tilt: F64, height: F64) -> Bool {
  hip.y + body.underside(tilt) > height
    and every index in 0..legs.cells.size { knee_height(legs, index) > height }
}

// `bow` is how far he tries to bend forward from the hip, in radians. Only a cell may stop a
// linkage, so if his legs curl down as far as the pavement, they go on opening and push his shoes
// into the air.
pub fn Walker.new(shifts: [Shift], squeeze: Squeeze, bow: F64 = 0.0) -> Walker {
  require 1 <= shifts.size <= 100

  claim identical(result.legs.shifts, shifts)
    and identical(result.legs.opening, open(shifts, squeeze))

  standing = legs_at(shifts, squeeze, ankle_height)
  heads = standing.heads()
  hip = standing.top_knot()
  knee = lowest_knee(standing)
  tilt = bent_over(knee, hip, (heads.right - heads.left).angle(), bow)
  lift = lift_for(knee, hip, tilt)
  proof lifting_lifts_knees(shifts, squeeze, lift)
  legs = if lift > 0.0 { legs_at(shifts, squeeze, ankle_height + lift) } else { standing }
  Walker { legs, hip: hip + Point { y: lift }, tilt, lift }
}

// Only his legs can push his shoes into the air.
pub proof fn a_bow_never_lifts_him(shifts: [Shift], squeeze: Squeeze, bow: F64) {
  require 1 <= shifts.size <= 100

  claim Walker(shifts, squeeze, bow: bow).lift <= Walker(shifts, squeeze).lift
}

// His tilt when he has bowed as far as was asked, or until bowing further would push him up.
fn bent_over(knee: F64, hip: Point, upright: F64, bow: F64) -> F64 {
  proved require knee.abs() <= 1.4e4, hip.is_within(1.3e4)

  claim lift_for(knee, hip, result) <= lift_for(knee, hip, upright)
  claim if bow == 0.0 { identical(result, upright) }

  var tilt = upright
  for step in 0..most_bow_steps {
    bent = F64(step) * bow_step
    if bent >= bow { break }
    further = upright - min(bent + bow_step, bow)
    if lift_for(knee, hip, further) > lift_for(knee, hip, tilt) { break }
    tilt = further
  }

  tilt
}

// How far he would be sunk in the pavement if his shoes stayed on it.
fn lift_for(knee: F64, hip: Point, tilt: F64) -> F64 {
  proved require knee.abs() <= 1.4e4, hip.is_within(1.3e4)

  max(-min(knee, hip.y + body.underside(tilt)), 0.0)
}

fn legs_at(shifts: [Shift], squeeze: Squeeze, height: F64) -> Linkage {
  require 1 <= shifts.size <= 100, height.abs() <= 1e5

  claim result.cells[0].stands_at(height)

  Linkage(shifts, squeeze, leg_strip_length, base: Point { y: height })
}

pub fn Walker.place_of(self, landmark: Landmark) -> Point {
  claim result.is_within(4e4)

  @hip + landmark.offset(@tilt)
}

fn Landmark.offset(self, tilt: F64) -> Point {
  claim result.is_within(300.0)

  Point { x: @x, y: @y }.turned(tilt)
}

// The height of the lowest point that's drawn at the heads of one cell.
fn knee_height(legs: Linkage, index: Int) -> F64 {
  proved require 0 <= index < legs.cells.size

  radius = if index == legs.cells.size - 1 { shorts_radius } else { strip_radius }
  legs.cells[index].lowest_head() - radius
}

fn lowest_knee(legs: Linkage) -> F64 {
  proved require legs.is_near_zero()

  claim result.abs() <= 1.4e4
  claim every index in 0..legs.cells.size { result <= knee_height(legs, index) }
  claim any index in 0..legs.cells.size { result == knee_height(legs, index) }

  var least = knee_height(legs, 0)
  for index in 1..legs.cells.size { least = min(least, knee_height(legs, index)) }

  least
}

// Points that he stays close to, from his ankles to his hat.
pub fn Walker.outline(self) -> List<Point> {
  @legs.strip_ends() + Landmark.all.map(landmark => @place_of(landmark))
}

// From the pavement to the top of his hat, or to whatever is higher when he's bent over.
pub fn Walker.height(self) -> F64 {
  hat_top = @place_of(:hat).y + hat_radius
  max(hat_top, @outline().map(point => point.y).max() else hat_top)
}

// How much closer together his ankles are than when he's folded flat.
pub fn Walker.squeezed_by(self) -> F64 { (folded_gap - @legs.opening.gap) * leg_strip_length }

proof fn lifting_lifts_knees(shifts: [Shift], squeeze: Squeeze, lift: F64) {
  require 1 <= shifts.size <= 100, 0.0 <= lift <= 2e4

  spec standing = legs_at(shifts, squeeze, ankle_height)
  spec lifted = legs_at(shifts, squeeze, ankle_height + lift)
  claim every index in 0..shifts.size {
    knee_height(lifted, index).is_near(knee_height(standing, index) + lift, 1e-8)
  }

  higher_base_lifts_heads(shifts, squeeze, leg_strip_length, ankle_height, lift)
}
