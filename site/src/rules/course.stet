// What a full squeeze does on an errand. The marks on the stage and every run are both read from
// this, and it's read from the trail, so the three agree at any speed and any frame rate.
import ./design { Notches }
import ./errands { Errand, fetching_distance, stinging_distance }
import ./opening { Squeeze }
import ./trail { Trail }

must not panic

pub data Sting { nest: Size, squeeze: Squeeze }

pub type Course {
  pub readonly legs: Notches,

  // The squeeze at which each ball is fetched, unless he misses it or is stung first.
  pub readonly fetches: List<Squeeze?>,

  // The first nest that he comes to, unless he has won by then.
  pub readonly sting: Sting?,
}
  // Nothing is fetched after a sting, and a course that stings can't be won.
  claim if @sting is some(sting) {
    @fetches.has(none) and every fetch in @fetches {
      if fetch is some(squeeze) { squeeze <= sting.squeeze }
    }
  }

// Whether the trail comes within 50 mm of a nest before this squeeze.
spec fn is_stung_before(squeeze: Squeeze, errand: Errand, trail: Trail) -> Bool {
  any nest in errand.nests {
    trail.first_within(50.0, nest) is some(stung) and stung < squeeze
  }
}

pub fn Course.new(errand: Errand, trail: Trail) -> Course {
  claim identical(result.legs, trail.legs) and result.fetches.size == errand.balls.size

  // A ball is fetched where the trail first comes within 30 mm of it, unless a sting comes sooner.
  claim every index, ball in errand.balls {
    match trail.first_within(30.0, ball) {
      some(squeeze) if not is_stung_before(squeeze, errand, trail) =>
        result.fetches[index] == squeeze
      else => result.fetches[index] is none
    }
  }

  // Unless he gets every ball, he's stung by the first nest that the trail comes within 50 mm of.
  claim (result.sting is not none)
    == (result.fetches.has(none)
      and any nest in errand.nests { trail.first_within(50.0, nest) is not none })
  claim if result.sting is some(sting) {
    sting.nest < errand.nests.size
      and trail.first_within(50.0, errand.nests[sting.nest]) == sting.squeeze
      and not is_stung_before(sting.squeeze, errand, trail)
  }

  sting = first_sting(errand, trail)
  fetches =
    errand.balls.map(ball => unless_stung(trail.first_within(fetching_distance, ball), sting))
  is_won = fetches.all(fetch => fetch is not none)
  Course { legs: trail.legs, fetches, sting: if is_won { none } else { sting } }
}

pub fn Course.would_fetch(self, ball: Size) -> Bool { @fetches.get(ball) is some(some(_)) }
pub fn Course.would_sting(self, nest: Size) -> Bool { @sting?.nest == nest }

fn first_sting(errand: Errand, trail: Trail) -> Sting? {
  var first: Sting? = none
  for nest, place in errand.nests {
    squeeze = trail.first_within(stinging_distance, place) else continue
    if first is some(other) and other.squeeze <= squeeze { continue }
    first = Sting { nest, squeeze }
  }

  first
}

fn unless_stung(fetch: Squeeze?, sting: Sting?) -> Squeeze? {
  if sting is some(first) and first.squeeze < (try fetch) { none } else { fetch }
}
