// The shape of his body, as far as the pavement can tell.
import ./point { Direction, Point, direction_at }

must not panic

// The parts that stick out of the drawing in views/figure.stet, with its ink. Each is a circle,
// measured from his hip while he stands up straight. His sleeves, scarf, head and hat brim are all
// inside a string pulled tight around these, so one of these always lands first.
table Corner | x: F64 | y: F64 | radius: F64 {
  back_hem   | -31.0  | -6.0   | 1.0
  seat       | 0.0    | 0.0    | 12.0
  front_hem  | 31.0   | -6.0   | 1.0
  front_hand | 72.0   | 48.0   | 10.0
  hat_front  | 26.0   | 153.0  | 1.0
  hat_crown  | 2.0    | 126.0  | 31.0
  hat_back   | -22.0  | 153.0  | 1.0
  back_hand  | -68.0  | 44.0   | 10.0
}

// The height of the lowest point of his body, measured from his hip.
pub fn underside(tilt: F64) -> F64 {
  claim result.abs() <= 400.0
  claim every corner: Corner { result <= corner.underside(direction_at(tilt)) }
  claim any corner in Corner.all { result == corner.underside(direction_at(tilt)) }

  across = direction_at(tilt)
  var least = Corner.seat.underside(across)
  for corner in Corner.all { least = min(least, corner.underside(across)) }

  least
}

fn Corner.underside(self, across: Direction) -> F64 {
  claim result.abs() <= 400.0

  Point { x: @x, y: @y }.turned_to(across).y - @radius
}
