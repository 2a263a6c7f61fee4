// What a stage of some size shows of the street. The camera's box is as large as fits, in the
// middle of the stage and against its bottom, and more of the street fills what's left.
import ./camera { Camera }
import ./point { Point }

must not panic

// In pixels.
pub data StageSize { width: F64 = 0.0, height: F64 = 0.0 }

// A spot on a stage of that size, in pixels from its top left corner.
pub data Pixel { x: F64, y: F64, stage: StageSize }

pub data Viewport { camera: Camera, stage: StageSize }

// How many pixels there are to a millimeter, and the other way around.
fn Viewport.zoom(self) -> F64 {
  min(@stage.width / @camera.width(), @stage.height / @camera.height())
}

pub fn Viewport.scale(self) -> F64 { 1.0 / @zoom() }

fn Viewport.point_at(self, x: F64, y: F64) -> Point {
  Point {
    x: (@camera.left + @camera.right) / 2.0 + (x - @stage.width / 2.0) / @zoom(),
    y: @camera.bottom + (@stage.height - y) / @zoom(),
  }
}

// Where a pixel is in the street, as this camera shows it.
pub fn Pixel.place(self, camera: Camera) -> Point {
  Viewport { camera, stage: @stage }.point_at(@x, @y)
}

// What's shown at least this many pixels from the stage's edge. There's none if it's too small.
pub fn Viewport.area(self, inset: F64 = 0.0) -> Area? {
  if not (@stage.width > 2.0 * inset and @stage.height > 2.0 * inset) { return none }
  Area {
    low: @point_at(inset, @stage.height - inset),
    high: @point_at(@stage.width - inset, inset),
  }
}

// A rectangle of the street.
pub data Area { low: Point, high: Point }

pub fn Area.has(self, point: Point) -> Bool {
  @low.x <= point.x <= @high.x and @low.y <= point.y <= @high.y
}

pub fn Area.nearest_to(self, point: Point) -> Point {
  Point { x: max(@low.x, min(point.x, @high.x)), y: max(@low.y, min(point.y, @high.y)) }
}
