// The walker is a stiff body on top of one linkage, whose two zigzags are his two legs.
import ./cell { Shift, folded_gap }
import ./linkage { Linkage, higher_base_lifts_heads }
import ./opening { Squeeze, open }
import ./point { Point }
import ./strip { Length }

must not panic

pub const leg_strip_length: Length = 100.0
const ankle_height = 20.0
const knee_clearance = 10.0

// A bow is tried in steps of this many radians, which add up to more than a full turn.
const bow_step = 0.005
const most_bow_steps = 1300

// Each of these is a place on his body, measured from his hip while he stands up straight.
// It keeps its clearance from the pavement, which for a hand is the height of a dog.
pub table Landmark | x: F64 | y: F64 | clearance: F64 {
  belly            | 0.0    | 25.0   | 32.0
  head             | 4.0    | 96.0   | 28.0
  hat              | 0.0    | 140.0  | 16.0
  front_hand       | 72.0   | 48.0   | 56.0
  back_hand        | -68.0  | 44.0   | 56.0
}

// `lift` is how far his shoes are off the pavement.
pub type Walker {
  pub readonly legs: Linkage,
  pub readonly hip: Point,
  pub readonly tilt: F64,
  pub readonly lift: F64,
}
  claim @hip.is_within(3e4) and @lift >= 0.0
  // He stays above the pavement: his shoes, the ends of every strip, his hip and his body.
  claim @legs.cells[0].stands_at(ankle_height + @lift)
  claim every cell in @legs.cells {
    cell.from_left.head.y >= knee_clearance - 1e-6
      and cell.from_right.head.y >= knee_clearance - 1e-6
  }
  claim @hip.y >= -1e-6
  claim every landmark: Landmark { landmark.place(@hip, @tilt).y >= landmark.clearance - 1e-6 }

// `bow` is how far he tries to bend forward from the hip, in radians. Only a cell may stop a
// linkage, so if his legs curl down as far as the pavement, they go on opening and push his shoes
// into the air.
pub fn Walker.new(shifts: [Shift], squeeze: Squeeze, bow: F64 = 0.0) -> Walker {
  require 1 <= shifts.size <= 100

  claim identical(result.legs.shifts, shifts)
    and identical(result.legs.opening, open(shifts, squeeze))

  standing = legs_at(shifts, squeeze, ankle_height)
  heads = standing.heads()
  hip = standing.top_knot()
  tilt = bent_over(standing, hip, (heads.right - heads.left).angle(), bow)
  lift = lift_for(standing, hip, tilt)
  proof lift_clears_knees(shifts, squeeze, lift)
  proof lift_clears_body(hip, tilt, lift)
  legs = if lift > 0.0 { legs_at(shifts, squeeze, ankle_height + lift) } else { standing }
  Walker { legs, hip: hip + Point { y: lift }, tilt, lift }
}

// Only his legs can push his shoes into the air.
pub proof fn a_bow_never_lifts_him(shifts: [Shift], squeeze: Squeeze, bow: F64) {
  require 1 <= shifts.size <= 100

  claim Walker(shifts, squeeze, bow: bow).lift <= Walker(shifts, squeeze).lift
}

// His tilt when he has bowed as far as was asked, or as far as the pavement lets him.
fn bent_over(legs: Linkage, hip: Point, upright: F64, bow: F64) -> F64 {
  proved require legs.is_near_zero(), hip.is_within(1.3e4)

  claim lift_for(legs, hip, result) <= lift_for(legs, hip, upright)
  claim if bow == 0.0 { identical(result, upright) }

  most_lift = lift_for(legs, hip, upright)
  var tilt = upright
  for step in 0..most_bow_steps {
    bent = F64(step) * bow_step
    if bent >= bow { break }
    further = upright - min(bent + bow_step, bow)
    if lift_for(legs, hip, further) > most_lift { break }
    tilt = further
  }

  tilt
}

fn lift_for(legs: Linkage, hip: Point, tilt: F64) -> F64 {
  proved require legs.is_near_zero(), hip.is_within(1.3e4)

  max(-lowest(legs, hip, tilt), 0.0)
}

fn legs_at(shifts: [Shift], squeeze: Squeeze, height: F64) -> Linkage {
  require 1 <= shifts.size <= 100, height.abs() <= 1e5

  claim result.cells[0].stands_at(height)

  Linkage(shifts, squeeze, leg_strip_length, base: Point { y: height })
}

spec fn has_knees_clear(legs: Linkage) -> Bool {
  every cell in legs.cells { cell.lowest_head() >= knee_clearance - 1e-6 }
}

pub fn Walker.place_of(self, landmark: Landmark) -> Point {
  claim result.is_within(4e4) and result.y >= landmark.clearance - 1e-6

  landmark.place(@hip, @tilt)
}

fn Landmark.place(self, hip: Point, tilt: F64) -> Point { hip + @offset(tilt) }

fn Landmark.offset(self, tilt: F64) -> Point {
  claim result.is_within(300.0)

  Point { x: @x, y: @y }.turned(tilt)
}

fn Landmark.room(self, hip: Point, tilt: F64) -> F64 {
  proved require hip.is_within(1.3e4)

  claim result.abs() <= 1.5e4

  @place(hip, tilt).y - @clearance
}

// How much room he has above the pavement, where he has least.
fn lowest(legs: Linkage, hip: Point, tilt: F64) -> F64 {
  proved require legs.is_near_zero(), hip.is_within(1.3e4)

  claim -1.5e4 <= result <= hip.y
  claim every landmark: Landmark { result <= landmark.room(hip, tilt) }
  claim result <= lowest_knee(legs) - knee_clearance

  var least = min(hip.y, lowest_knee(legs) - knee_clearance)
  spec before = least
  for index, landmark in Landmark.all {
    invariant -1.5e4 <= least <= before
    invariant every seen in Landmark.all[..index] { least <= seen.room(hip, tilt) }

    least = min(least, landmark.room(hip, tilt))
  }

  least
}

fn lowest_knee(legs: Linkage) -> F64 {
  proved require legs.is_near_zero()

  claim result.abs() <= 1.3e4 and every cell in legs.cells { result <= cell.lowest_head() <= 1.3e4 }

  prove every cell in legs.cells { cell.lowest_head().abs() <= 1.3e4 }
  var least = legs.cells[0].lowest_head()
  for cell in legs.cells { least = min(least, cell.lowest_head()) }

  least
}

// Points that he stays close to, from his ankles to his hat.
pub fn Walker.outline(self) -> List<Point> {
  @legs.strip_ends() + Landmark.all.map(landmark => @place_of(landmark))
}

// From the pavement to the top of his hat, or to whatever is higher when he's bent over.
pub fn Walker.height(self) -> F64 {
  hat_top = @place_of(:hat).y + Landmark.hat.clearance
  max(hat_top, @outline().map(point => point.y).max() else hat_top)
}

// How much closer together his ankles are than when he's folded flat.
pub fn Walker.squeezed_by(self) -> F64 { (folded_gap - @legs.opening.gap) * leg_strip_length }

// These show that a lift of as much as he has sunk puts all of him above the pavement.
proof fn lift_clears_knees(shifts: [Shift], squeeze: Squeeze, lift: F64) {
  require 1 <= shifts.size <= 100, 0.0 <= lift <= 2e4
  require -lift <= lowest_knee(legs_at(shifts, squeeze, ankle_height)) - knee_clearance

  spec standing = legs_at(shifts, squeeze, ankle_height)
  spec lifted = legs_at(shifts, squeeze, ankle_height + lift)
  claim has_knees_clear(lifted)
  claim if lift <= 0.0 { has_knees_clear(standing) }

  higher_base_lifts_heads(shifts, squeeze, leg_strip_length, ankle_height, lift)
  prove every index, cell in lifted.cells {
    cell.lowest_head() >= knee_clearance - 1e-6
      and (lift > 0.0 or standing.cells[index].lowest_head() >= knee_clearance - 1e-6)
  } by {
    lift_clears(standing.cells[index].lowest_head(), lowest_knee(standing), lift)
  }
}

proof fn lift_clears(height: F64, least: F64, lift: F64) {
  require -1.3e4 <= least <= height <= 1.3e4, 0.0 <= lift <= 2e4, -lift <= least - knee_clearance

  claim height + lift - 1e-9 >= knee_clearance - 1e-6
  claim if lift <= 0.0 { height >= knee_clearance - 1e-6 }
}

proof fn lift_clears_body(hip: Point, tilt: F64, lift: F64) {
  require hip.is_within(1.3e4), 0.0 <= lift <= 1.5e4, -lift <= hip.y
  require every landmark: Landmark { -lift <= landmark.room(hip, tilt) }

  spec lifted = hip + Point { y: lift }
  claim lifted.is_within(3e4) and lifted.y >= -1e-6
  claim every landmark: Landmark {
    landmark.place(lifted, tilt).y >= landmark.clearance - 1e-6
  } by {
    lift_clears_landmark(hip, landmark.offset(tilt), landmark.clearance, lift)
  }
}

proof fn lift_clears_landmark(hip: Point, offset: Point, clearance: F64, lift: F64) {
  require hip.is_within(1.3e4), offset.is_within(300.0), 0.0 <= clearance <= 100.0
  require 0.0 <= lift <= 2e4, -lift <= (hip + offset).y - clearance

  claim (hip + Point { y: lift } + offset).y >= clearance - 1e-6
}
