// The part of the street that's on screen. It pulls back as the walker rises.
import ./point { Point }

const margin = 90.0

// The camera never closes in further than this, which has the handles and the street in view.
const closest = Camera { left: -380.0, right: 500.0, bottom: -150.0, top: 400.0 }

pub data Camera { left: F64, right: F64, bottom: F64, top: F64 }

pub fn Camera.width(self) -> F64 { @right - @left }
pub fn Camera.height(self) -> F64 { @top - @bottom }

pub spec fn Camera.shows(self, point: Point) -> Bool {
  not point.is_within(1e6) or (@left < point.x < @right and @bottom < point.y < @top)
}

pub fn Camera.around(points: [Point]) -> Camera {
  var camera = closest
  for point in points {
    camera.left = min(camera.left, point.x - margin)
    camera.right = max(camera.right, point.x + margin)
    camera.top = max(camera.top, point.y + margin)
  }

  camera
}

pub fn Camera.follow(edit self, points: [Point], seconds: F64) {
  wanted = Camera.around(points)
  @left = -ease_edge(-@left, -wanted.left, seconds)
  @right = ease_edge(@right, wanted.right, seconds)
  @top = ease_edge(@top, wanted.top, seconds)
}

// An edge gives way quickly and comes back slowly, so that a sway doesn't shake the picture.
fn ease_edge(edge: F64, wanted: F64, seconds: F64) -> F64 {
  if (wanted - edge).abs() < 0.01 { return wanted }
  rate = if wanted > edge { 9.0 } else { 1.6 }
  wanted + (edge - wanted) * (-rate * seconds).exp()
}

// What's at a pixel of a stage that's `width` by `height`. The camera's box is as large as fits, in
// the middle of the stage and against its bottom.
pub fn Camera.point_at(self, x: F64, y: F64, width: F64, height: F64) -> Point {
  scale = min(width / @width(), height / @height())
  Point { x: (@left + @right) / 2.0 + (x - width / 2.0) / scale, y: @bottom + (height - y) / scale }
}
