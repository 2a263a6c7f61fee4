// An errand's tennis balls and wasps' nests. The ring about each is how near his hand has to come,
// and is filled in if a full squeeze would take it there.
import ../rules/course { Course }
import ../rules/errands { Errand, fetching_distance, stinging_distance }
import ../rules/run { Run }
import ./svg { placement }

pub view Targets(errand: Errand, course: Course, run: Run) {
  live outcome = run.outcome()

  <g class="targets">
    for nest, place in errand.nests key nest {
      has_stung = @outcome == :stung and run.course.would_sting(nest)
      <g transform={placement(place)}>
        <Nest is_marked={course.would_sting(nest)} has_stung={has_stung}/>
      </g>
    }
    for ball, place in errand.balls key ball {
      <g transform={placement(place)}>
        <Ball is_marked={course.would_fetch(ball)} is_fetched={run.has_fetched(ball)}/>
        if @outcome == :won { <Confetti/> }
      </g>
    }
  </g>
}

table describe_ball(is_fetched: Bool, is_marked: Bool) -> Str {
  true  | _     => "A ball that he has fetched"
  false | true  => "A ball that a full squeeze would fetch"
  false | false => "A ball that a full squeeze wouldn't fetch"
}

view Ball(is_marked: Bool, is_fetched: Bool) {
  <g
    class="ball"
    class.marked={is_marked}
    class.fetched={is_fetched}
    role="img"
    aria-label={describe_ball(is_fetched, is_marked)}
  >
    <circle class="range" r={fetching_distance}/>
    <g class="felt">
      <circle r="19"/>
      <path d="M -13 13 Q -1 0 -13 -13 M 13 13 Q 1 0 13 -13"/>
    </g>
    if is_marked {
      <Badge at={fetching_distance} sign="M -7 0 L -2 -5 L 7 6"/>
    }
  </g>
}

view Nest(is_marked: Bool, has_stung: Bool) {
  <g
    class="nest"
    class.marked={is_marked}
    class.angry={has_stung}
    role="img"
    aria-label={
      if is_marked { "A nest that would sting him" } else { "A nest that wouldn't sting him" }
    }
  >
    <circle class="range" r={stinging_distance}/>
    <path class="paper" d="M 0 34 Q 30 32 29 4 Q 26 -24 0 -35 Q -26 -24 -29 4 Q -30 32 0 34 Z"/>
    <path class="layers" d="M -26 20 Q 0 12 26 20 M -29 5 Q 0 -3 29 5 M -24 -11 Q 0 -17 24 -11"/>
    <circle class="hole" cy="-21" r="6"/>
    for turn in [40, 165, 280] {
      <g transform="rotate({turn})">
        <g class="wasp">
          <ellipse class="wing" cx="5" rx="6" ry="3.5"/>
          <ellipse class="sting" rx="4.5" ry="8"/>
          <path d="M -4 -2.5 H 4 M -4 2.5 H 4"/>
        </g>
      </g>
    }
    if is_marked {
      <Badge at={stinging_distance} sign="M 0 7 V 0 M 0 -7 h 0"/>
    }
  </g>
}

// A sign on the edge of a ring, so that a mark isn't told by its color alone.
view Badge(at: F64, sign: Str) {
  <g class="badge-sign" transform="translate({at * 0.85} {at * 0.85})">
    <circle r="14"/>
    <path d={sign}/>
  </g>
}

view Confetti() {
  <g class="confetti" aria-hidden="true">
    for piece in 0..12 {
      <g transform="rotate({piece * 30})">
        <rect x="-5" width="10" height="20" fill="hsl({piece * 150} 85% 58%)"/>
      </g>
    }
  </g>
}
