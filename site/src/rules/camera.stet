// The part of the street that's on screen. It pulls back as the walker rises.
import ./point { Point }

// The room that's left around the toy. The camera lags behind a leap, but not enough to lose him.
type Margin = F64 where 1.0 <= it <= 100.0
const resting_margin: Margin = 90.0
const least_margin: Margin = 30.0

// The camera never closes in further than this, which has the handles and the street in view.
const closest = Camera { left: -380.0, right: 500.0, bottom: -150.0, top: 400.0 }

pub data Camera { left: F64, right: F64, bottom: F64, top: F64 }

pub fn Camera.width(self) -> F64 { @right - @left }
pub fn Camera.height(self) -> F64 { @top - @bottom }

// This asks nothing for a point that's over a kilometer away, where no part of the toy ever is.
pub spec fn Camera.shows(self, point: Point) -> Bool {
  not point.is_within(1e6) or (@left < point.x < @right and @bottom < point.y < @top)
}

pub fn Camera.around(points: [Point], margin: Margin = resting_margin) -> Camera {
  claim every point in points { result.shows(point) }

  var camera = closest
  for index, point in points {
    invariant camera.left <= 0.0 <= camera.right and camera.bottom <= 0.0 <= camera.top
    invariant every seen in points[..index] { camera.shows(seen) }

    if point.x - margin < camera.left { camera.left = point.x - margin }
    if point.x + margin > camera.right { camera.right = point.x + margin }
    if point.y - margin < camera.bottom { camera.bottom = point.y - margin }
    if point.y + margin > camera.top { camera.top = point.y + margin }
  }

  camera
}

pub fn Camera.follow(edit self, points: [Point], seconds: F64) {
  claim every point in points { @shows(point) }

  (wanted, least) = (Camera.around(points), Camera.around(points, margin: least_margin))
  @left = -ease_edge(-@left, -wanted.left, -least.left, seconds)
  @right = ease_edge(@right, wanted.right, least.right, seconds)
  @bottom = -ease_edge(-@bottom, -wanted.bottom, -least.bottom, seconds)
  @top = ease_edge(@top, wanted.top, least.top, seconds)
}

// An edge gives way quickly and comes back slowly, so that a sway doesn't shake the picture.
fn ease_edge(edge: F64, wanted: F64, least: F64, seconds: F64) -> F64 {
  rate = if wanted > edge { 9.0 } else { 1.6 }
  lag = if (wanted - edge).abs() < 0.01 { 0.0 } else { (edge - wanted) * (-rate * seconds).exp() }
  if wanted + lag > least { wanted + lag } else { least }
}
