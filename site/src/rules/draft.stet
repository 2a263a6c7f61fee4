// A design that's being worked on, with its Undo. It's the tinkerer's own, or an errand's.
import extra/undo
import ./attempt { Attempt }
import ./design { Design, Part }
import ./errands { Errand }

must not panic

// A slide is many small changes. It becomes one step to undo when it ends, unless it ends where it
// began.
pub type Slider = rivet(Part, Int) | looseness
data Slide { slider: Slider, before: Design }

pub type Draft {
  pub readonly errand: Errand?,
  pub readonly design: Design,
  history: undo.History<Design> = undo.History<Design>.new(),
  slide: Slide? = none,
}
  // An errand's design has its number of cells, snug rivets, and the leashes that the toy comes
  // with.
  claim if @errand is some(errand) {
    @design.legs.size == errand.cells() and @design == Design { legs: @design.legs, play: 0 }
  }

// Each of these starts with nothing to undo.
pub fn Draft.own(design: Design) -> Draft { Draft { errand: none, design } }

pub fn Draft.of(attempt: Attempt) -> Draft {
  Draft { errand: attempt.errand, design: attempt.design() }
}

// This is none for the tinkerer's own design.
pub fn Draft.attempt(self) -> Attempt? { Attempt(try @errand).with_legs(@design.legs) }

// The design that Start over goes back to.
pub fn Draft.untouched(self) -> Design { @errand.map(it => Attempt(it).design()) else Design {} }

fn Draft.has_slid(self) -> Bool { @slide is some(current) and current.before != @design }
pub fn Draft.can_undo(self) -> Bool { @has_slid() or @history.can_undo() }
pub fn Draft.can_redo(self) -> Bool { not @has_slid() and @history.can_redo() }

// This, `undo` and `redo` return whether there's anything to save.
pub fn Draft.change(edit self, changed: Design, during: Slider? = none) -> Bool {
  if changed == @design or not @allows(changed) { return false }
  if during != @slide?.slider { @end_slide() }
  match during {
    none => @history.record(@design)
    some(slider) => if @slide is none { @slide = Slide { slider, before: @design } }
  }

  @design = changed
  true
}

pub fn Draft.undo(edit self) -> Bool {
  @end_slide()
  var earlier = copy @design
  @history.undo(edit earlier) and @go_back_to(earlier)
}

pub fn Draft.redo(edit self) -> Bool {
  @end_slide()
  var later = copy @design
  @history.redo(edit later) and @go_back_to(later)
}

pub fn Draft.end_slide(edit self) {
  if @slide is some(current) and @has_slid() { @history.record(current.before) }
  @slide = none
}

// The history only has designs that were allowed, but the prover can't see inside it.
fn Draft.go_back_to(edit self, design: Design) -> Bool {
  if not @allows(design) { return false }
  @design = design
  true
}

fn Draft.allows(self, design: Design) -> Bool { @attempt()?.allows(design) else true }
