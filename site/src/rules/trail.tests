import ./design { Design, Notch }
import ./shapes { Shape, mirrored }
import ./toy { Controls, Toy }

fn Trail.end(self) -> Point { @waypoints[@waypoints.size - 1].place }

// Where the trail says that his hand is, between its waypoints too.
fn Trail.place_at(self, squeeze: Squeeze) -> Point {
  next = max(@waypoints.partition_point(waypoint => waypoint.squeeze < squeeze), 1)
  (from, to) = (@waypoints[next - 1], @waypoints[next])
  from.place + (to.place - from.place) * ((squeeze - from.squeeze) / (to.squeeze - from.squeeze))
}

test "the trail runs from where his hand is when he's flat to where it is at the limit" {
  trail = Trail(Design {}.legs)
  expect trail.places()[0].is_near(Point { x: 72.0, y: 153.0 }, 2.0)
  expect trail.end().is_near(Point { x: 55.0, y: 680.0 }, 2.0)

  overreach = Shape.overreach.applied_to(Design {}.legs)
  expect Trail(overreach).end().is_near(Point { x: 546.0, y: 405.0 }, 2.0)
  expect Trail(mirrored(overreach)).end().is_near(Point { x: -434.0, y: 495.0 }, 2.0)
}

test "the trail of a curl swings out, and allows for his shoes lifting" {
  trail = Trail(List<Notch>.filled(12, 3))
  expect (trail.places().map(place => place.x).max() else 0.0).is_near(763.0, 2.0)
  expect trail.end().is_near(Point { x: 259.0, y: 135.0 }, 2.0)
}

// Opens the toy in short frames, with the dogs tugging at it.
fn expect_hand_on_trail(legs: Notches, seconds: F64) {
  (design, trail) =
    (Design { legs, frank: [0, 0], fifi: [0, 0], bean: [0, 0], play: 0 }, Trail(legs))
  var toy = Toy(design)
  while toy.squeeze < 1.0 {
    toy.advance(design, Controls { handles: 1.0 }, seconds)
    expect toy.walker.place_of(:front_hand).distance_to(trail.place_at(toy.squeeze)) < 0.5
  }
}

test "on any snug legs, his hand is on the trail in every frame" (legs: Notches, haste: u8) {
  expect_hand_on_trail(legs, 0.003 + F64(haste) / 1e5)
}

test "his hand is on the trail of the longest coils, which roll him over and over" {
  expect_hand_on_trail(List.filled(14, Notch(each(-12, -7, -3, 2, 5, 9, 12))), 0.0007)
}

test "a trail comes within a distance where it enters the circle, even between its waypoints" {
  waypoints: List<Waypoint> = [
    Waypoint { squeeze: 0.0, place: Point {} },
    Waypoint { squeeze: 0.5, place: Point { x: 400.0 } },
    Waypoint { squeeze: 0.75, place: Point { x: 400.0, y: 100.0 } },
    Waypoint { squeeze: 1.0, place: Point { x: 400.0, y: 100.0 } },
  ]

  trail = Trail { legs: [0, 0], waypoints }
  expect trail.first_within(50.0, Point { x: 240.0, y: -30.0 }) == 0.25
  expect trail.first_within(50.0, Point { x: 200.0, y: 50.0 }) == 0.25
  expect trail.first_within(50.0, Point { x: 200.0, y: 50.1 }) is none
  expect trail.first_within(50.0, Point { x: -49.0 }) == 0.0
  expect trail.first_within(50.0, Point { x: -51.0 }) is none
  expect trail.first_within(50.0, Point { x: 400.0, y: 150.0 }) == 0.75
  expect trail.first_within(50.0, Point { x: 400.0, y: 150.1 }) is none
}
