// How long one step of the motion takes, in seconds.
pub type Step = F64 where 1e-6 <= it <= 0.05

// Moves a value toward its goal by no more than `most`.
pub fn toward(value: F64, goal: F64, most: F64) -> F64 {
  claim if value.is_finite() and goal.is_finite() and 0.0 <= most <= 1e9 {
    is_between(result, value, goal)
  }

  // It gets there if it can, and otherwise goes as far as it may.
  claim if value.is_finite() and goal.is_finite() and 0.0 <= most <= 1e9 {
    result == goal or result == value + most or result == value - most
  }

  goal.clamp(value - most, value + most)
}

pub spec fn is_between(value: F64, end: F64, other_end: F64) -> Bool {
  end <= value <= other_end or other_end <= value <= end
}

// Goes from 0 to 1 as `share` does, but starts and ends gently.
pub fn eased(share: F64) -> F64 { share * share * (3.0 - 2.0 * share) }
