// Moves a value toward its goal by no more than `most`.
pub fn toward(value: F64, goal: F64, most: F64) -> F64 { goal.clamp(value - most, value + most) }

// Goes from 0 to 1 as `share` does, but starts and ends gently.
pub fn eased(share: F64) -> F64 { share * share * (3.0 - 2.0 * share) }
