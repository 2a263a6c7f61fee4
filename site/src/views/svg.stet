// Writes points in the forms that SVG takes.
import ../rules/point { Point }

fn pair(point: Point) -> Text { "{point.x.to_fixed(2)} {point.y.to_fixed(2)}" }

pub fn path_through(points: [Point]) -> Text { "M " + points.map(pair).join(" L ") }

pub fn placement(point: Point, angle: F64 = 0.0) -> Text {
  "translate({pair(point)}) rotate({angle.to_degrees().to_fixed(2)})"
}
