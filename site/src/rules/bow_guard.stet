// Keeps a bow from lifting him. A bow sets loose rivets swinging, and on curled legs that swing
// could push his shoes into the air. The handles and the dogs may do that, but a bow alone may not.
import ./design { Notches, Play }
import ./opening { Squeeze }
import ./sway { Sway }
import ./walker { Lift, Walker }

must not panic

// A cut is the share of each rivet's slip that's taken away. The smallest are tried first, so that
// he moves as little as he can.
const first_cut = 0.001
const cut_growth = 1.25

pub type BowGuard {
  // How high his shoes were as his latest bow began. It's none once anything else has moved him.
  pub readonly lift_before_bow: Lift? = none,
}

pub fn BowGuard.new() -> BowGuard { BowGuard {} }

// Call this before each step of the motion. `lift` is how high his shoes are.
pub fn BowGuard.watch(edit self, is_left_alone: Bool, is_starting_bow: Bool, lift: Lift) {
  if is_starting_bow { @lift_before_bow = lift }
  if not is_left_alone { @lift_before_bow = none }
}

// Whether shoes that are this high are no higher than they were before the bow, or else than they
// are when no rivet has slipped.
pub spec fn BowGuard.allows(self, lift: Lift, sway: Sway, play: Play, squeeze: Squeeze) -> Bool {
  if @lift_before_bow is some(lift_before_bow) {
    lift <= lift_before_bow or lift <= Walker(sway.centered().shifts(play), squeeze).lift
  } else {
    true
  }
}

// Cuts a swing short where it would raise his shoes. Taking up slack, rather than blocking the
// swing, means that nothing can keep him from coming back to rest.
pub fn BowGuard.rein_in(self, edit sway: Sway, play: Play, squeeze: Squeeze) {
  claim @allows(Walker(sway.shifts(play), squeeze).lift, sway, play, squeeze)
  claim if @allows(Walker((old sway).shifts(play), squeeze).lift, old sway, play, squeeze) {
    identical(sway, old sway)
  }

  claim identical(sway.centered(), (old sway).centered())
  claim every notches: Notches {
    if (old sway).is_seated_in(notches) { sway.is_seated_in(notches) }
  }

  lift_before_bow = @lift_before_bow else return

  // Where the design itself lifts him, no rivet's slip is to blame.
  ceiling = max(lift_before_bow, lift_on(sway.centered(), play, squeeze))
  if lift_on(sway, play, squeeze) > ceiling { sway = cut_to(ceiling, sway, play, squeeze) }
}

// The sway halted, with the smallest cut that leaves his shoes no higher than the ceiling.
fn cut_to(ceiling: Lift, sway: Sway, play: Play, squeeze: Squeeze) -> Sway {
  proved require lift_on(sway.centered(), play, squeeze) <= ceiling

  claim lift_on(result, play, squeeze) <= ceiling
  claim identical(result.centered(), sway.centered())
  claim every notches: Notches {
    if sway.is_seated_in(notches) { result.is_seated_in(notches) }
  }

  var cut = first_cut
  while cut < 1.0 {
    invariant cut > 0.0

    less = sway.halted_at(1.0 - cut)
    if lift_on(less, play, squeeze) <= ceiling { return less }
    cut *= cut_growth
  }

  sway.centered()
}

// This leaves out his bow, since he has to be able to straighten up.
fn lift_on(sway: Sway, play: Play, squeeze: Squeeze) -> Lift {
  Walker(sway.shifts(play), squeeze).lift
}
