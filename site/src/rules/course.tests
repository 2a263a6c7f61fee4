import ./design { Notch }
import ./errands { errands }
import ./point { Point }

// The course of an errand's legs with one rivet off center. Both are counted from 1.
pub fn course_of(number: Int, rivet: Int, notch: Notch) -> Course {
  errand = errands[number - 1]
  legs = List.filled_by(errand.cells(), cell => if cell == rivet - 1 { notch } else { Notch(0) })
  Course(errand, Trail(legs))
}

test "a ball is only marked when the trail passes near enough" {
  expect not course_of(1, 2, -3).would_fetch(0) and course_of(1, 2, -6).would_fetch(0)
}

test "a ball that comes after a sting isn't marked, though the trail passes 17 mm from it" {
  course = course_of(2, 1, 5)
  expect course.would_fetch(0) and course.would_sting(0) and not course.would_fetch(1)
  (trail, ball) = (Trail(course.legs), errands[1].balls[1])
  expect trail.first_within(19.0, ball) is not none and trail.first_within(15.0, ball) is none
}

// On straight legs, his hand goes straight up from (72, 153) to (72, 684).
fn straight_up(balls: [Int], nests: [Int]) -> Course {
  errand = Errand {
    number: 0,
    answer: [0, 0, 0, 0, 0, 0],
    balls: balls.map(y => Point { x: 72.0, y: F64(y) }),
    nests: nests.map(y => Point { x: 72.0, y: F64(y) }),
  }

  Course(errand, Trail(errand.answer))
}

test "only the first nest on the way is marked, and none that comes after the last ball" {
  expect straight_up([600], [500, 300]).sting?.nest == 1
  expect straight_up([300], [500]).sting is none
  expect straight_up([300, 900], [500]).sting?.nest == 0

  // He's stung from 20 mm further away than he fetches.
  expect straight_up([400], [421]).would_fetch(0) and not straight_up([400], [419]).would_fetch(0)
}
