// What a full squeeze does on an errand. The marks on the stage and every run are both read from
// this, and it's read from the trail, so the three agree at any speed and any frame rate.
import ./design { Notches }
import ./errands { Errand, fetching_distance, stinging_distance }
import ./opening { Squeeze }
import ./trail { Trail }

must not panic

pub data Sting { nest: Size, squeeze: Squeeze }

pub type Course {
  pub readonly legs: Notches,

  // The squeeze at which each ball is fetched, unless he misses it or is stung first.
  pub readonly fetches: List<Squeeze?>,

  // The first nest that he comes to, unless he has won by then.
  pub readonly sting: Sting?,
}

pub fn Course.new(errand: Errand, trail: Trail) -> Course {
  sting = first_sting(errand, trail)
  fetches =
    errand.balls.map(ball => unless_stung(trail.first_within(fetching_distance, ball), sting))
  is_won = fetches.all(fetch => fetch is not none)
  Course { legs: trail.legs, fetches, sting: if is_won { none } else { sting } }
}

pub fn Course.would_fetch(self, ball: Size) -> Bool { @fetches.get(ball) is some(some(_)) }
pub fn Course.would_sting(self, nest: Size) -> Bool { @sting?.nest == nest }

fn first_sting(errand: Errand, trail: Trail) -> Sting? {
  var first: Sting? = none
  for nest, place in errand.nests {
    squeeze = trail.first_within(stinging_distance, place) else continue
    if first is some(other) and other.squeeze <= squeeze { continue }
    first = Sting { nest, squeeze }
  }

  first
}

fn unless_stung(fetch: Squeeze?, sting: Sting?) -> Squeeze? {
  if sting is some(first) and first.squeeze < (try fetch) { none } else { fetch }
}
