// The walker is a stiff body on top of one linkage, whose two zigzags are his two legs.
import ./cell { Shift, folded_gap }
import ./linkage { Linkage }
import ./opening { Squeeze }
import ./point { Point }
import ./strip { Length }

pub const leg_strip_length: Length = 100.0
const ankle_height = 20.0

// Each of these is a place on his body, measured from his hip while he stands up straight.
// It keeps its clearance from the pavement, which for a hand is the height of a dog.
pub table Landmark | x: F64 | y: F64 | clearance: F64 {
  belly            | 0.0    | 25.0   | 32.0
  head             | 4.0    | 96.0   | 28.0
  hat              | 0.0    | 140.0  | 16.0
  front_hand       | 72.0   | 48.0   | 56.0
  back_hand        | -68.0  | 44.0   | 56.0
}

// `lift` is how far his shoes are off the pavement.
pub data Walker { legs: Linkage, hip: Point, tilt: F64, lift: F64 }

// `bow` is how far he bends forward from the hip, in radians. Only a cell may stop a linkage, so if
// his legs curl down as far as the pavement, they go on opening and push his shoes into the air.
pub fn Walker.new(shifts: [Shift], squeeze: Squeeze, bow: F64 = 0.0) -> Walker {
  standing = Walker.lifted(shifts, squeeze, bow, 0.0)
  depth = -standing.lowest()
  if depth > 0.0 { Walker.lifted(shifts, squeeze, bow, depth) } else { standing }
}

fn Walker.lifted(shifts: [Shift], squeeze: Squeeze, bow: F64, lift: F64) -> Walker {
  legs = Linkage(shifts, squeeze, leg_strip_length, base: Point { y: ankle_height + lift })
  heads = legs.heads()
  Walker { legs, hip: legs.top_knot(), tilt: (heads.right - heads.left).angle() - bow, lift }
}

pub fn Walker.place_of(self, landmark: Landmark) -> Point {
  @hip + Point { x: landmark.x, y: landmark.y }.turned(@tilt)
}

fn Walker.lowest(self) -> F64 {
  var lowest = @hip.y
  for landmark in Landmark.all {
    lowest = min(lowest, @place_of(landmark).y - landmark.clearance)
  }

  for knee in @knees() { lowest = min(lowest, knee.y - ankle_height / 2.0) }

  lowest
}

fn Walker.knees(self) -> List<Point> {
  @legs.cells.flat_map(cell => [cell.from_left.head, cell.from_right.head])
}

// Points that he stays close to, from his knees to his hat.
pub fn Walker.outline(self) -> List<Point> {
  @knees() + Landmark.all.map(landmark => @place_of(landmark))
}

// From the pavement to the top of his hat, or to whatever is higher when he's bent over.
pub fn Walker.height(self) -> F64 {
  hat_top = @place_of(:hat).y + Landmark.hat.clearance
  max(hat_top, @outline().map(point => point.y).max() else hat_top)
}

// How much closer together his ankles are than when he's folded flat.
pub fn Walker.squeezed_by(self) -> F64 { (folded_gap - @legs.opening.gap) * leg_strip_length }
