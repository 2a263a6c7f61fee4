// Measures the stage. It's a port so that page tests can do without a layout, which takes Chromium.
import page

pub port Ruler {
  // Its width and height, in pixels.
  stage_size() -> (F64, F64)
}

pub data PageRuler {}

pub PageRuler is Ruler {
  fn stage_size(self) -> (F64, F64) {
    box = page.rect("#stage") else return (0.0, 0.0)
    (box.width, box.height)
  }
}
