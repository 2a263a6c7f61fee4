import random
import ./design { Notch }
import ./leash
import ./tether { ring_height }

fn Toy.run(edit self, design: Design, controls: Controls, seconds: Int) {
  for _ in 0..seconds * 25 { @advance(design, controls, 0.04) }
}

fn Toy.airborne(self) -> List<Pup> { @dogs.filter(dog => dog.is_airborne()).map(dog => dog.pup) }

fn Toy.expect_dogs_attached(self) {
  for dog in @dogs {
    expect dog.leash.bottom_knot().distance_to(hand_for(dog.pup, @walker)) < 0.001
    expect dog.leash.top_knot().distance_to(dog.ring) < 0.001
    expect dog.ring.y >= ring_height
  }
}

const parts: List<Part> = [:legs, :leash(:frank), :leash(:fifi), :leash(:bean)]

// How far from its notch the furthest rivet of a linkage is, in tenths of a notch.
fn Toy.slip(self, design: Design, part: Part) -> F64 {
  (shifts, notches) = (@linkage(part).shifts, design.notches(part))
  expect shifts.size == notches.size
  slips = List.filled_by(shifts.size, cell => (shifts[cell] * 100.0 - F64(notches[cell])).abs())
  10.0 * (slips.max() else 0.0)
}

test "only a dog whose leash is at its limit is left dangling, and he lands when the walker folds" {
  design = Design { play: 0 }
  var toy = Toy(design)
  toy.run(design, Controls { handles: 1.0, are_dogs_staying: true }, 8)
  expect toy.airborne() == [Pup.bean] and toy.dogs[2].leash.opening.is_stopped

  toy.run(design, Controls { handles: 0.0 }, 2)
  expect toy.airborne() == [] and toy.dogs.all(dog => not dog.leash.opening.is_stopped)
}

test "the dogs keep loose legs swaying, until they're told to stay" {
  design = Design { play: 10 }
  var toy = Toy(design)
  swings = [false, true].map(are_dogs_staying => {
    controls = Controls { handles: 0.3, are_dogs_staying }
    toy.run(design, controls, 15)
    var low = toy.walker.hip.x, high = toy.walker.hip.x
    for _ in 0..8 {
      toy.run(design, controls, 1)
      (low, high) = (min(low, toy.walker.hip.x), max(high, toy.walker.hip.x))
    }

    high - low
  })

  expect swings[0] > 40.0 and swings[1] < 1.0
}

test "a frame that takes no time changes nothing" {
  var toy = Toy(Design {})
  before = toy.dogs
  for seconds in [0.0, 5e-324, -1.0, F64.nan()] {
    toy.advance(Design {}, Controls { handles: 1.0 }, seconds)
    expect toy.dogs == before
  }
}

test "a long gap between frames counts as a short one" {
  var hidden = Toy(Design {}), shown = Toy(Design {})
  hidden.advance(Design {}, Controls { handles: 1.0 }, 3600.0)
  shown.advance(Design {}, Controls { handles: 1.0 }, 0.05)
  expect hidden == shown and hidden != Toy(Design {})
}

test "every leash runs from his hand to its dog, and no dog goes under the pavement" (
  first: Design,
  turns: [(Design, Controls); 2],
) {
  var toy = Toy(first)
  for (design, controls) in turns {
    for _ in 0..8 {
      toy.advance(design, controls, 0.05)
      toy.expect_dogs_attached()
    }
  }
}

test "within a second of any change, every linkage has the rivets of its own design" (
  first: Design,
  second: Design,
  controls: Controls,
) {
  var toy = Toy(first)
  expect parts.all(part => toy.slip(first, part) <= F64(first.play) + 1e-9)
  toy.run(second, controls, 1)
  expect parts.all(part => toy.slip(second, part) <= F64(second.play) + 1e-9)
}

test "the rivets of every leash loosen with the play, and slip no further" {
  for play in [Play(0), Play(5), Play(15)] {
    design = Design { play }
    var toy = Toy(design)
    var furthest = [0.0; 4]
    for _ in 0..100 {
      toy.advance(design, Controls { handles: 0.1 }, 0.04)
      for index, part in parts {
        furthest[index] = max(furthest[index], toy.slip(design, part))
      }
    }

    expect furthest.all(slip => F64(play) / 10.0 <= slip <= F64(play) + 1e-9)
  }
}

test "a leash curls clockwise for a positive notch, as the legs do" {
  for notch in [Notch(-2), Notch(2)] {
    curl: Notches = [notch, notch, notch]
    design = Design { legs: curl, frank: curl, fifi: curl, bean: curl, play: 0 }
    var toy = Toy(design)
    toy.run(design, Controls { handles: 0.5 }, 1)
    for part in parts {
      (start, end) = (toy.linkage(part).feet().onward(), toy.linkage(part).heads().onward())
      expect (end.x * start.y - end.y * start.x).sign() == F64(notch).sign()
    }
  }
}

test "a leash with room to spare doesn't hold its dog back" {
  var toy = Toy(Design {})
  var places = List<F64>()
  for _ in 0..200 {
    toy.advance(Design {}, Controls { handles: 0.1 }, 0.02)
    places.push(toy.dogs[0].ring.x)
  }

  // Frank's habit is to roll from 270 out to 400 and back.
  expect places[0].is_near(270.0, 5.0) and places[80].is_near(400.0, 10.0)
  expect places[150].is_near(270.0, 10.0)
}

test "a dog on a leash that curls up comes to rest, with the leash at its limit" {
  design = Design { play: 0, fifi: [3, 3, 3, 3, 3, 3, 3, 3, 3, 3, 3, 3, 3] }
  controls = Controls { handles: 1.0, are_dogs_staying: true }
  var toy = Toy(design)
  toy.run(design, controls, 12)
  resting = toy.dogs[1].ring
  for _ in 0..4 {
    toy.run(design, controls, 1)
    expect toy.dogs[1].leash.opening.is_stopped and toy.dogs[1].ring.distance_to(resting) < 10.0
  }

  toy.run(design, Controls { handles: 0.0, are_dogs_staying: each(false, true) }, 3)
  expect toy.airborne() == [] and not toy.dogs[1].leash.opening.is_stopped
}

test "the dogs stay attached when every linkage is as long, loose and coiled as can be" {
  for notch in [Notch(-12), Notch(4), Notch(12)] {
    coil: Notches = List<Notch>.filled(14, notch)
    design = Design { legs: coil, frank: coil, fifi: coil, bean: coil, play: 15 }
    var toy = Toy(design)
    for frame in 0..300 {
      toy.advance(design, Controls { handles: F64(frame / 50 % 2), is_bowing: frame > 150 }, 0.05)
      toy.expect_dogs_attached()
    }
  }
}

test "any leash reaches its dog from a hand that's on the pavement" (notches: Notches, play: Play) {
  hand = Point { x: 300.0, y: 10.0 }
  var dog = Dog(:frank, notches, play, hand)

  // He's led onto the hand, which folds the leash, and then far off, which opens it all the way.
  for goal in [hand, Point { x: 2000.0 }] {
    for _ in 0..25 {
      dog.advance(notches, play, hand, :follow(goal), 0.02)
      expect dog.leash.bottom_knot().distance_to(hand) < 0.001
      expect dog.leash.top_knot().distance_to(dog.ring) < 0.001
    }
  }
}

test "the tightest cell of a leash that curls outward is in the picture" {
  design = Design {
    legs: [9, 0, 0, 0, 0, 0],
    frank: [3, 3, 3, 3, 3, 3, 4, 3, 3, 3, 3, 3, 3, 3],
    play: 0,
  }

  var toy = Toy(design)
  toy.run(design, Controls { handles: 1.0 }, 8)
  expect toy.dogs[0].leash.tightest_cell().from_left.middle.x < toy.camera.right
}

// Leaves the toy alone, at an uneven frame rate. After 20 seconds nothing may move, no highlight
// may change cells, and each dog that's off the pavement has to be under his hand.
fn Toy.expect_to_settle(edit self, design: Design, handles: Squeeze, edit rng: random.Rng) {
  controls = Controls { handles, are_dogs_staying: true }
  var time = 0.0, resting = self
  while time < 24.0 {
    seconds = 0.004 + 0.046 * rng.float()
    @advance(design, controls, seconds)
    time += seconds
    if time < 20.0 {
      resting = self
      continue
    }

    start = outline(resting.walker, resting.dogs)
    for index, point in outline(@walker, @dogs) { expect point.distance_to(start[index]) <= 1.0 }
    for part in parts {
      expect @linkage(part).opening.tightest == resting.linkage(part).opening.tightest
    }
  }

  @expect_dogs_attached()
  for dog in @dogs.filter(it => it.is_airborne()) {
    hand = hand_for(dog.pup, @walker)
    expect dog.ring.x.is_near(hand.x, 1.0) and dog.ring.y < hand.y
  }
}

test "left alone, any design comes to rest, whatever was being done to it" (
  first: Design,
  controls: Controls,
  design: Design,
  handles: Squeeze,
  seed: Int,
) {
  var toy = Toy(first), rng = random.new(seed)
  toy.run(first, controls, 1)
  toy.expect_to_settle(design, handles, edit rng)
}

// Generated designs seldom curl evenly, and it's coils that can feed their own motion.
fn coil(edit rng: random.Rng) -> Notches {
  List.filled(rng.between(2, 14), Notch(rng.between(-12, 12)))
}

test "left alone, a toy whose legs and leashes are all coils comes to rest" {
  var rng = random.new(each(0..24))
  design = Design {
    legs: coil(edit rng),
    frank: coil(edit rng),
    fifi: coil(edit rng),
    bean: coil(edit rng),
    play: if rng.chance(0.7) { 15 } else { 0 },
  }

  handles: Squeeze = min(2.0 * rng.float(), 1.0)
  var toy = Toy(design)
  toy.run(design, Controls { handles }, 3)
  toy.expect_to_settle(design, handles, edit rng)
}

test "with the dogs staying, the handles, a bow and a dragged dog each set him swinging" {
  design = Design { play: 10 }
  left_alone = Controls { handles: 1.0, are_dogs_staying: true }
  touch = each(
    Controls { ..left_alone, handles: 0.0 },
    Controls { ..left_alone, is_bowing: true },
    Controls { ..left_alone, lead: Lead { pup: :frank, to: Point { x: 900.0, y: 56.0 } } },
  )

  var toy = Toy(design)
  toy.run(design, left_alone, 20)
  rest = toy.walker.hip.x
  toy.run(design, touch, 1)
  toy.run(design, left_alone, 1)
  places = List.filled_by(100, _ => {
    toy.advance(design, left_alone, 0.04)
    toy.walker.hip.x - rest
  })

  expect places.any(x => x > 10.0) and places.any(x => x < -10.0)
}

// One coil in a few thousand can bounce its dog, and only at an even frame rate.
test "a staying dog doesn't bounce on a leash that's longest just before its limit" {
  notches: Notches = each(
    [12, 2, 5, -8, 5, -7, 12, -11, 0, -7, 8],
    [-1, 11, 0, -4, 4, -11, -6, 11, -3, 0, 3],
    [1, -4, 0, -1, -3, 3, 2, 3, 3, 0, -1],
  )
  hand = Point { y: 1000.0 }
  for drop in 0..20 {
    var dog = Dog(:bean, notches, 0, hand)
    for _ in 0..60 {
      dog.advance(notches, 0, hand, :follow(hand - Point { y: 30.0 * F64(drop) }), 1.0 / 60.0)
    }

    for _ in 0..900 { dog.advance(notches, 0, hand, :stay, 1.0 / 60.0) }
    expect dog.leash.opening.is_stopped and dog.ring.x.abs() < 1.0
    resting = copy dog.ring
    for _ in 0..60 {
      dog.advance(notches, 0, hand, :stay, 1.0 / 60.0)
      expect dog.ring.distance_to(resting) < 0.1
    }
  }
}

test "a staying dog whose wheels only just clear the pavement doesn't creep" {
  notches: Notches = [0, 0, 0, 0]
  gap = each(0.001, 0.01, 0.5, 1.01, 2.0)
  hand = Point { y: ring_height + gap + leash.span([0.0; 4], 1.0) }
  var dog = Dog(:bean, notches, 0, hand)
  for _ in 0..500 { dog.advance(notches, 0, hand, :stay, 0.02) }
  resting = copy dog.ring
  for _ in 0..500 { dog.advance(notches, 0, hand, :stay, 0.02) }
  expect dog.ring.distance_to(resting) < 0.01
}

test "a leash from a low hand rolls its dog along the pavement, and never vaults him off it" (
  notches: Notches,
) {
  hand = Point { x: 300.0, y: 10.0 }
  var dog = Dog(:frank, notches, 0, hand)
  for step in 0..160 {
    dog.advance(notches, 0, hand, :romp(F64(step) * 0.02), 0.02)
    expect dog.ring.y == ring_height
  }
}

test "a coil doesn't hoist a staying dog over and over as his swing brushes the pavement" {
  notches: Notches = [-1, -3, -2, -3, -3, -4, -2, -5, -5, -4, -4, -1, -5, -2]
  for tenths in 1080..1095 {
    hand = Point { y: F64(tenths) / 10.0 }
    var dog = Dog(:fifi, notches, 0, hand)
    aside = Point { x: 900.0, y: hand.y - 200.0 }
    for _ in 0..60 { dog.advance(notches, 0, hand, :follow(aside), 1.0 / 60.0) }
    for _ in 0..900 { dog.advance(notches, 0, hand, :stay, 1.0 / 60.0) }
    resting = copy dog.ring
    for _ in 0..60 {
      dog.advance(notches, 0, hand, :stay, 1.0 / 60.0)
      expect dog.ring.distance_to(resting) < 0.1
    }
  }
}

// Once he's at rest, bows at each of these times, at an uneven frame rate. His shoes may never be
// higher than they were, and he has to come back to rest where he was.
fn expect_bows_not_to_lift(design: Design, handles: Squeeze, starts: [F64], edit rng: random.Rng) {
  left_alone = Controls { handles, are_dogs_staying: true }
  var toy = Toy(design), time = 0.0
  toy.run(design, left_alone, 20)
  resting = copy toy.walker
  while time < (starts.max() else 0.0) + 20.0 {
    seconds = 0.004 + 0.046 * rng.float()
    is_bowing = starts.any(start => start <= time < start + 1.4)
    toy.advance(design, Controls { ..left_alone, is_bowing }, seconds)
    time += seconds
    expect toy.walker.lift <= resting.lift + 3.0
  }

  expect toy.walker == resting
}

test "a bow alone never lifts him, on any legs" (legs: Notches, play: Play, handles: Squeeze) {
  var rng = random.new(0)
  expect_bows_not_to_lift(Design { legs, play }, handles, [0.0], edit rng)
}

test "no series of bows lifts him, on legs that curl close to the pavement or onto it" {
  var rng = random.new(each(0..40))
  curl = rng.between(-6, 6)
  legs = List.filled_by(rng.between(4, 14), _ => Notch(curl + rng.between(-1, 1)))
  handles: Squeeze = min(0.3 + rng.float(), 1.0)
  starts = List.filled_by(rng.between(1, 3), _ => 6.0 * rng.float())
  expect_bows_not_to_lift(
    Design { legs, play: Play(rng.between(1, 15)) },
    handles,
    starts,
    edit rng,
  )
}

test "after a bow, the handles and the dogs can still swing him off his feet" {
  design = Design { legs: [3, 3, 3, 3, 3, 3, 3], play: 15 }
  left_alone = Controls { handles: 0.95, are_dogs_staying: true }
  touch = each(
    Controls { ..left_alone, handles: 1.0 },
    Controls { ..left_alone, are_dogs_staying: false },
    Controls { ..left_alone, lead: Lead { pup: :frank, to: Point { x: 2000.0, y: 56.0 } } },
  )

  var toy = Toy(design)
  toy.run(design, left_alone, 20)
  toy.run(design, Controls { ..left_alone, is_bowing: true }, 1)
  toy.run(design, left_alone, 20)
  expect toy.walker.lift == 0.0
  lifts = List.filled_by(400, _ => {
    toy.advance(design, touch, 0.04)
    toy.walker.lift
  })

  expect lifts.any(lift => lift > 20.0)
}
