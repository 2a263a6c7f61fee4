// Moves a value toward its goal by no more than `most`.
pub fn toward(value: F64, goal: F64, most: F64) -> F64 { goal.clamp(value - most, value + most) }
