// Measures the stage. It's a port so that page tests can do without a layout, which takes Chromium.
import page
import ./rules/viewport { Pixel, StageSize }

pub port Ruler {
  // This is zero until the stage is drawn.
  stage_size() -> StageSize

  // Where a spot of the window is on the stage.
  pixel_at(x: F64, y: F64) -> Pixel?
}

pub fn pixel_of(event: PointerEvent) -> Pixel? { Ruler.pixel_at(event.client_x, event.client_y) }

pub data PageRuler {}

pub PageRuler is Ruler {
  fn stage_size(self) -> StageSize { stage_box().map(size_of) else StageSize {} }

  fn pixel_at(self, x: F64, y: F64) -> Pixel? {
    box = try stage_box()
    Pixel { x: x - box.x, y: y - box.y, stage: size_of(box) }
  }
}

fn stage_box() -> page.Rect? { page.rect("#stage") }
fn size_of(box: page.Rect) -> StageSize { StageSize { width: box.width, height: box.height } }
