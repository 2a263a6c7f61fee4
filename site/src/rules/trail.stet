// The path of the middle of his front hand, from folded flat to the limit, on snug rivets and with
// no bow.
import ./cell { Shift }
import ./design { Notches }
import ./opening { Percent, Squeeze, squeeze_at }
import ./point { Point }
import ./walker { Walker }

must not panic

// A stretch is halved until his hand, halfway through its squeeze, is this near its middle. That's
// in millimeters, and takes the most halvings at a corner, such as where his hat lands.
const tolerance = 0.05
const most_halvings = 12

// Where his hand is at one squeeze.
pub data Waypoint { squeeze: Squeeze, place: Point }

// His hand goes straight from each waypoint to the next, as near as can be seen.
pub type Trail { pub readonly legs: Notches, pub readonly waypoints: List<Waypoint> }

// Whether his hand is there, on snug rivets and with no bow.
spec fn is_true(legs: Notches, waypoint: Waypoint) -> Bool {
  walker = Walker(legs.map(notch => Shift(F64(notch) / 100.0)), waypoint.squeeze, bow: 0.0)
  identical(waypoint.place, walker.place_of(:front_hand))
}

// There's a waypoint wherever the handles can be left, and more where the path bends.
pub fn Trail.new(legs: Notches) -> Trail {
  claim identical(result.legs, legs)
  claim every waypoint in result.waypoints { is_true(legs, waypoint) }
  claim every percent: Percent {
    any waypoint in result.waypoints { waypoint.squeeze == squeeze_at(percent) }
  }

  var from = waypoint_at(legs, 0.0)
  var waypoints: List<Waypoint> = [from]
  for percent in 1..=100 {
    invariant every done: Percent {
      done >= percent or any waypoint in waypoints { waypoint.squeeze == squeeze_at(done) }
    }

    to = waypoint_at(legs, squeeze_at(percent))
    waypoints += bends_between(legs, from, to, most_halvings)
    waypoints.push(to)
    from = to
  }

  Trail { legs, waypoints }
}

pub fn Trail.places(self) -> List<Point> { @waypoints.map(waypoint => waypoint.place) }

// The least squeeze at which the trail is within this distance of a point.
pub fn Trail.first_within(self, distance: F64, center: Point) -> Squeeze? {
  claim every waypoint in @waypoints {
    if waypoint.place.distance_to(center) <= distance {
      result is some(squeeze) and squeeze <= waypoint.squeeze
    }
  }

  var first: Squeeze? = none
  for index, to in @waypoints {
    entry = entry_between(@waypoints[max(index - 1, 0)], to, distance, center) else continue
    first = min(entry, first else entry)
  }

  first
}

// Where a stretch enters the circle about a point. It may leave again before its end.
fn entry_between(from: Waypoint, to: Waypoint, radius: F64, center: Point) -> Squeeze? {
  (run, offset) = (to.place - from.place, center - from.place)
  along = offset.dot(run.direction())
  aside = offset.dot(run.direction().turned_left())

  // This isn't finite if the stretch's line misses the circle, or if it has no length.
  share = (along - (radius * radius - aside * aside).sqrt()) / run.length()
  crossing = from.squeeze + (to.squeeze - from.squeeze) * share
  if from.squeeze <= crossing < to.squeeze { return crossing }
  if to.place.distance_to(center) <= radius { to.squeeze } else { none }
}

fn waypoint_at(legs: Notches, squeeze: Squeeze) -> Waypoint {
  claim result.squeeze == squeeze and is_true(legs, result)

  shifts = legs.map(notch => Shift(F64(notch) / 100.0))
  Waypoint { squeeze, place: Walker(shifts, squeeze).place_of(:front_hand) }
}

fn bends_between(legs: Notches, from: Waypoint, to: Waypoint, halvings: Size) -> List<Waypoint> {
  require halvings <= most_halvings
  decreases halvings

  claim every waypoint in result { is_true(legs, waypoint) }

  middle = waypoint_at(legs, (from.squeeze + to.squeeze) / 2.0)
  is_straight = middle.place.distance_to(from.place.halfway_to(to.place)) <= tolerance
  if is_straight or halvings == 0 { return [] }
  bends_between(legs, from, middle, halvings - 1)
    + [middle]
    + bends_between(legs, middle, to, halvings - 1)
}
