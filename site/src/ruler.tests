// This gives the stage about the size that it has in a laptop's window.
pub data FakeRuler { width: F64 = 968.0, height: F64 = 583.0 }

pub FakeRuler is Ruler {
  fn stage_size(self) -> (F64, F64) { (@width, @height) }
}
