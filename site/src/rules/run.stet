// One try at an errand, from folded flat. It only keeps how far he has been squeezed, so a slow
// frame can't carry his hand past a ball or a nest unnoticed.
import ./course { Course }
import ./opening { Squeeze }
import ./toy { Toy }

must not panic

pub type Outcome = under_way | won | stung | rivet_moved

pub type Run { pub readonly course: Course, furthest: Squeeze = 0.0, has_rivet_moved: Bool = false }

pub fn Run.new(course: Course) -> Run { Run { course } }

pub fn Run.has_fetched(self, ball: Size) -> Bool {
  @course.fetches.get(ball) is some(some(squeeze)) and squeeze <= @furthest
}

pub fn Run.count_fetched(self) -> Size {
  @course.fetches.count(fetch => fetch is some(squeeze) and squeeze <= @furthest)
}

pub fn Run.outcome(self) -> Outcome {
  if @count_fetched() == @course.fetches.size { return :won }
  if @course.sting is some(sting) and sting.squeeze <= @furthest { return :stung }
  if @has_rivet_moved { :rivet_moved } else { :under_way }
}

// Catches up with the toy, and with `course`, which is that of the legs on the workbench. Call it
// after each frame and each change. Returns true if that wins the run.
pub fn Run.follow(edit self, course: Course, edit toy: Toy) -> Bool {
  claim result == (old @outcome() != :won and @outcome() == :won)
  claim toy.squeeze == old toy.squeeze

  // Folded flat, he has every rivet in its notch, and a new run starts.
  claim if toy.squeeze == 0.0 {
    identical(self, Run(course)) and toy.has_legs_seated_in(course.legs)
  }

  claim if toy.squeeze != 0.0 { identical(toy, old toy) and identical(@course, old @course) }

  // Until a rivet is moved the run goes as far as he does, and from then on it goes no further.
  spec is_cut_short = old @has_rivet_moved or course.legs != old @course.legs
  claim if toy.squeeze != 0.0 {
    @has_rivet_moved == is_cut_short
      and @furthest == if is_cut_short { old @furthest } else { max(old @furthest, toy.squeeze) }
  }

  was_won = @outcome() == :won
  if toy.squeeze == 0.0 {
    // A squeeze that began while a rivet was still sliding would leave the trail, and be no run.
    toy.seat_legs(course.legs)
    self = Run(course)
  } else if @has_rivet_moved or course.legs != @course.legs {
    @has_rivet_moved = true
  } else {
    @furthest = max(@furthest, toy.squeeze)
  }

  not was_won and @outcome() == :won
}

// However far a run has got, it has done nothing that isn't marked. At the limit it has done it
// all.
pub proof fn runs_keep_to_the_marks(run: Run, ball: Size) {
  claim if run.has_fetched(ball) { run.course.would_fetch(ball) }
  claim if run.outcome() == :stung { run.course.sting is not none }
  claim if run.furthest == 1.0 {
    run.has_fetched(ball) == run.course.would_fetch(ball)
      and (run.outcome() == :stung) == (run.course.sting is not none)
  }

  // A win has every ball, and no sting on the way.
  claim if run.outcome() == :won {
    run.course.sting is none and (ball >= run.course.fetches.size or run.has_fetched(ball))
  }

  claim if run.furthest == 1.0 and not run.course.fetches.has(none) { run.outcome() == :won }
}
