// Where to put a marker for something that's off the stage.
import ./point { Point }
import ./viewport { Viewport }

must not panic

// How far the middle of a marker is from the stage's edge, in pixels.
const inset = 24.0

// `angle` is the way that it points, and `scale` is how many millimeters there are to a pixel.
pub data Marker { place: Point, angle: F64, scale: F64 }

// There's none if the target's middle is on the stage, or there's no room for one.
pub fn marker_for(target: Point, viewport: Viewport) -> Marker? {
  if (try viewport.area()).has(target) { return none }
  place = (try viewport.area(inset: inset)).nearest_to(target)
  Marker { place, angle: (target - place).angle(), scale: viewport.scale() }
}
