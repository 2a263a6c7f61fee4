// This gives the stage about the size that it has in a laptop's window.
pub data FakeRuler { width: F64 = 968.0, height: F64 = 583.0 }

pub FakeRuler is Ruler {
  fn stage_size(self) -> StageSize { StageSize { width: @width, height: @height } }

  // A made-up answer would miss the piece, and a test that nothing moves would then pass.
  fn pixel_at(self, x: F64, y: F64) -> Pixel? {
    panic("a test that points at the stage can't have a FakeRuler, and this pointed at {x}, {y}")
  }
}
