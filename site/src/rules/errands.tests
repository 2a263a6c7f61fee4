import ./attempt { Attempt }
import ./course { Course }
import ./design { Notch }
import ./shapes { Shape, mirrored }
import ./trail { Trail }

fn Errand.is_won_by(self, legs: Notches) -> Bool {
  Course(self, Trail(legs)).fetches.all(fetch => fetch is not none)
}

test "there are twenty errands, numbered in order, and par never falls" {
  expect errands.map(errand => errand.number) == List.filled_by(20, index => index + 1)
  pars = errands.map(errand => errand.par())
  expect pars == pars.sorted() and pars[..2] == [1, 1] and pars[19] > pars[10]
}

test "there are balls high and low, on both sides" {
  balls = errands.flat_map(errand => errand.balls)
  for side in [-1.0, 1.0] {
    expect balls.any(ball => ball.x * side > 300.0 and ball.y > 1000.0)
    expect balls.any(ball => ball.x * side > 300.0 and ball.y < 200.0)
  }
}

test "every errand is won by its known answer, and not by a hair" {
  errand = errands[each(0..20)]
  expect errand.is_won_by(errand.answer)
  trail = Trail(errand.answer)
  expect errand.balls.all(ball => trail.first_within(27.0, ball) is not none)
  expect errand.nests.all(nest => trail.first_within(53.0, nest) is none)
}

test "no ready-made shape wins any errand, mirrored or not" {
  errand = errands[each(0..20)]
  for shape in Shape.all {
    legs = shape.applied_to(errand.answer)
    expect not errand.is_won_by(legs) and not errand.is_won_by(mirrored(legs))
  }
}

test "none of the last ten can be won with one rivet" {
  errand = errands[each(10..20)]
  for cell in 0..errand.cells() {
    for notch in -12..=12 {
      var legs = copy Attempt(errand).legs
      legs[cell] = notch
      expect not errand.is_won_by(legs)
    }
  }
}

// He'd otherwise be stung while he's folded flat, and told to fold flat.
test "no nest is within reach of his hand before he's squeezed, however his legs lean" {
  errand = errands[each(0..20)]
  for notch in [Notch(-12), Notch(0), Notch(12)] {
    start = Trail(List.filled(errand.cells(), notch)).places()[0]
    expect errand.nests.all(nest => nest.distance_to(start) > 100.0)
  }
}
