import random
import ./course { course_of }
import ./design { Design, Notch, Notches }
import ./errands { Errand, errands }
import ./opening { Percent, squeeze_at }
import ./point { Point }
import ./toy { Controls }
import ./trail { Trail }

// The toy and its run, handled as the page handles them.
data Rig { course: Course, toy: Toy, run: Run, wins: Int = 0 }

// Short leashes keep these tests quick.
fn snug(legs: Notches) -> Design {
  Design { legs, frank: [0, 0], fifi: [0, 0], bean: [0, 0], play: 0 }
}

fn Rig.new(course: Course) -> Rig {
  Rig { course, toy: Toy(snug(course.legs)), run: Run(course) }
}

fn Rig.follow(edit self) {
  if @run.follow(@course, edit @toy) { @wins += 1 }
}

fn Rig.rebuild(edit self, course: Course) {
  @course = course
  @follow()
}

fn Rig.frame(edit self, handles: Squeeze, seconds: F64) {
  @toy.advance(snug(@course.legs), Controls { handles }, seconds)
  @follow()
}

fn Rig.squeeze_to(edit self, percent: Percent, frame_rate: F64 = 20.0) {
  while @toy.squeeze != squeeze_at(percent) { @frame(squeeze_at(percent), 1.0 / frame_rate) }
}

fn Rig.fetched(self) -> List<Bool> {
  List.filled_by(@course.fetches.size, ball => @run.has_fetched(Size(ball)))
}

test "both balls are fetched at any frame rate, even when one frame leaps past the low one" {
  var rig = Rig(course_of(2, 11, 10))
  rig.squeeze_to(100, frame_rate: each(1.0, 20.0, 144.0))
  expect rig.fetched() == [true, true] and rig.run.outcome() == :won and rig.wins == 1
}

test "a ball stays fetched as he comes down, until he's folded flat" {
  var rig = Rig(course_of(2, 11, 10))
  for (percent, fetched) in [(50, true), (1, true), (0, false), (50, true)] {
    rig.squeeze_to(Percent(percent))
    expect rig.fetched() == [fetched, false] and rig.run.outcome() == :under_way
  }

  rig.squeeze_to(100)
  expect rig.wins == 1
}

test "a sting ends the run, and his legs go on opening" {
  var rig = Rig(course_of(2, 1, 5))
  rig.squeeze_to(100)
  expect rig.fetched() == [true, false] and rig.run.outcome() == :stung and rig.wins == 0
  expect rig.toy.walker.legs.opening.is_stopped
}

test "moving a rivet ends the run, even if it's moved back" {
  var rig = Rig(course_of(2, 11, 10))
  rig.squeeze_to(50)
  for notch in [Notch(9), Notch(10)] { rig.rebuild(course_of(2, 11, notch)) }
  rig.squeeze_to(100)
  expect rig.fetched() == [true, false] and rig.run.outcome() == :rivet_moved
  rig.squeeze_to(0)
  rig.squeeze_to(100)
  expect rig.wins == 1
}

test "a squeeze that comes right after a rivet is moved is a run, and keeps to the trail" {
  var rig = Rig(course_of(1, 2, 12))
  rig.rebuild(course_of(1, 2, -6))
  rig.frame(1.0, 0.05)
  expect rig.toy.walker.legs.shifts[1] == -0.06
  rig.squeeze_to(100)
  expect rig.wins == 1
}

// The rules of a run, applied to the toy's own hand as it creeps along. It knows of no trail.
data Model { errand: Errand, fetched: List<Bool>, is_stung: Bool = false }

fn Model.new(errand: Errand) -> Model { Model { errand, fetched: errand.balls.map(_ => false) } }

// `slack` makes the balls that much easier to fetch, and the nests that much easier to miss.
fn Model.see(edit self, hand: Point, slack: F64) {
  if @is_stung or not @fetched.has(false) { return }
  for index, ball in @errand.balls {
    if hand.distance_to(ball) <= 30.0 + slack { @fetched[index] = true }
  }

  @is_stung =
    @fetched.has(false) and @errand.nests.any(nest => hand.distance_to(nest) <= 50.0 - slack)
}

// A place that's near the trail, so that about half of them are touched.
fn near(trail: Trail, spread: F64, edit rng: random.Rng) -> Point {
  trail.places()[rng.below(trail.waypoints.size)]
    + Point { x: spread * rng.float() }.turned(7.0 * rng.float())
}

test "on any legs, a hurried run does what his hand does when it's watched closely" (
  legs: Notches,
  seed: Int,
  percent: Percent,
) {
  var rng = random.new(seed)
  trail = Trail(legs)
  errand = Errand {
    number: 0,
    answer: legs,
    balls: List.filled_by(rng.between(1, 3), _ => near(trail, 45.0, edit rng)),
    nests: List.filled_by(rng.below(3), _ => near(trail, 120.0, edit rng)),
  }

  // His hand moves up to a millimeter between looks, so the answer is somewhere between these two.
  var strict = Model(errand), lenient = Model(errand), toy = Toy(snug(legs))
  loop {
    hand = toy.walker.place_of(:front_hand)
    strict.see(hand, -1.5)
    lenient.see(hand, 1.5)
    if toy.squeeze == squeeze_at(percent) { break }
    toy.advance(snug(legs), Controls { handles: squeeze_at(percent) }, 5e-5)
  }

  var rig = Rig(Course(errand, trail))
  rig.squeeze_to(percent, frame_rate: 20.0 + 124.0 * rng.float())
  for ball, is_fetched in rig.fetched() {
    expect strict.fetched[ball] <= is_fetched <= lenient.fetched[ball]
  }

  expect lenient.is_stung <= (rig.run.outcome() == :stung) <= strict.is_stung
}
