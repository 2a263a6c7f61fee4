// Where to put a marker for something that's off the stage.
import ./camera { Camera }
import ./point { Point }

must not panic

// How far the middle of a marker is from the stage's edge, in pixels.
const inset = 24.0

// `angle` is the way that it points, and `scale` is how many millimeters there are to a pixel.
pub data Marker { place: Point, angle: F64, scale: F64 }

// There's none if the target's middle is on a stage of this many pixels, or there's no room for
// one.
pub fn marker_for(target: Point, camera: Camera, width: F64, height: F64) -> Marker? {
  if not (width > 2.0 * inset and height > 2.0 * inset) { return none }
  (low, high) =
    (camera.point_at(0.0, height, width, height), camera.point_at(width, 0.0, width, height))
  if low.x <= target.x <= high.x and low.y <= target.y <= high.y { return none }

  scale = (high.x - low.x) / width
  room = inset * scale
  place = Point {
    x: max(low.x + room, min(target.x, high.x - room)),
    y: max(low.y + room, min(target.y, high.y - room)),
  }

  Marker { place, angle: (target - place).angle(), scale }
}
