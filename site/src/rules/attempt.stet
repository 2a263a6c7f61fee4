// The legs that have been built for an errand.
import ./design { Design, Notch, Notches }
import ./errands { Errand }

must not panic

pub type Attempt { pub readonly errand: Errand, pub readonly legs: Notches }
  claim @legs.size == @errand.cells()

// His legs are straight at first.
pub fn Attempt.new(errand: Errand) -> Attempt {
  claim every notch in result.legs { notch == 0 }

  Attempt { errand, legs: List.filled(errand.cells(), Notch(0)) }
}

// Legs that have the wrong number of cells are refused.
pub fn Attempt.with_legs(self, legs: Notches) -> Attempt {
  if legs.size == @errand.cells() { Attempt { errand: @errand, legs } } else { self }
}

// The leashes are those that the toy comes with, so nothing of the tinkerer's own is in this.
pub fn Attempt.design(self) -> Design { Design { legs: @legs, play: 0 } }

// Whether a design differs from this one in nothing but the legs' rivets.
pub fn Attempt.allows(self, design: Design) -> Bool {
  claim result
    == (design.legs.size == @errand.cells() and design == Design { legs: design.legs, play: 0 })

  @with_legs(design.legs).design() == design
}

// The legs with the lowest rivet that differs from the known answer put right.
pub fn Attempt.hinted(self) -> Notches {
  spec answer = @errand.answer
  claim result.size == @legs.size
  claim every cell in 0..@legs.size {
    is_right_below = every lower in 0..cell { @legs[lower] == answer[lower] }
    result[cell] == if is_right_below { answer[cell] } else { @legs[cell] }
  }

  var legs = @legs
  for cell, notch in @errand.answer {
    if legs[cell] == notch { continue }
    legs[cell] = notch
    break
  }

  legs
}
