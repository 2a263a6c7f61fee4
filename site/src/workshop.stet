// The design that's on the workbench, which is the tinkerer's own or an errand's. It's saved in the
// browser, and each change can be undone.
import storage
import extra/undo
import ./errand_legs
import ./rules/attempt { Attempt }
import ./rules/design { Design, Notch, Notches, Part, Play, fewest_cells, most_cells }
import ./rules/errands { Errand }
import ./rules/shapes { Shape, mirrored }

// A slide is many small changes. It becomes one step to undo when it ends, unless it ends where it
// began.
type Slider = rivet(Part, Int) | looseness
data Slide { slider: Slider, before: Design }

live saved = storage.slot("design", Design {}, on.outside_change: forget_own_history())
var history = undo.History<Design>.new()
var slide: Slide? = none

// On an errand, the history of the tinkerer's own design waits on the shelf.
var attempt: Attempt? = none
var shelved_history = undo.History<Design>.new()
live other_tabs = storage.watch(errand_legs.prefix, on.outside_change: read_attempt_again())
pub live errand: Errand? = @attempt?.errand
pub live is_on_errand = @attempt is not none

// The linkage that's being worked on.
pub var part = Part.legs

pub live design: Design = @attempt?.design() else @saved.value
pub live notches: Notches = @design.notches(@part)
pub live can_add_cell = not @is_on_errand and @notches.size < most_cells
pub live can_remove_cell = not @is_on_errand and @notches.size > fewest_cells
live has_slid = @slide is some(current) and current.before != @design
pub live can_undo = @has_slid or @history.can_undo()
pub live can_redo = not @has_slid and @history.can_redo()

pub fn select(chosen: Part) {
  if not @is_on_errand { @part = chosen }
}

// With no errand, this brings back the tinkerer's own design.
pub fn switch_to(chosen: Errand?) {
  if chosen == @errand { return }
  end_slide()
  if not @is_on_errand { @shelved_history = @history }
  @history = if chosen is none { @shelved_history } else { undo.History<Design>.new() }
  @attempt = chosen.map(it => errand_legs.load(it))
  @part = :legs
}

pub fn set_play(play: Play) { change(it => it.play = play, during: :looseness) }

// The cell may have been undone, or removed in another tab, while its rivet was being held.
pub fn set_notch(owner: Part, cell: Size, notch: Notch) {
  change(
    it => if cell < it.notches(owner).size { it.notches(owner)[cell] = notch },
    during: :rivet(owner, cell),
  )
}

pub fn end_slide() {
  if @slide is some(current) and @has_slid { @history.record(current.before) }
  @slide = none
}

pub fn add_cell() {
  rebuild(it => if it.size < most_cells { it + [0] } else { it })
}

pub fn remove_cell() {
  rebuild(it => if it.size > fewest_cells { it[..it.size - 1] } else { it })
}

pub fn apply(shape: Shape) { rebuild(it => shape.applied_to(it)) }
pub fn mirror() { rebuild(mirrored) }

pub fn start_over() {
  fresh = @errand.map(it => Attempt(it).design()) else Design {}
  change(it => it = fresh)
}

pub fn take_hint() {
  current = @attempt else return
  rebuild(it => current.with_legs(it).hinted())
}

fn rebuild(rebuilt: fn(Notches) -> Notches) {
  chosen = @part
  change(it => it.notches(chosen) = rebuilt(it.notches(chosen)))
}

fn change(make_change: fn(edit Design), during: Slider? = none) {
  var changed = newest_design()
  make_change(edit changed)
  if changed == @design { return }
  if @attempt is some(current) and not current.allows(changed) { return }
  if during != @slide?.slider { end_slide() }
  match during {
    none => @history.record(@design)
    some(slider) => if @slide is none { @slide = Slide { slider, before: @design } }
  }

  keep(changed)
}

fn keep(changed: Design) {
  match @attempt {
    none => @saved.set(changed)
    some(current) => {
      rebuilt = current.with_legs(changed.legs)
      errand_legs.save(rebuilt)
      @attempt = rebuilt
    }
  }
}

pub fn undo_change() {
  var earlier = newest_design()
  end_slide()
  if @history.undo(edit earlier) { keep(earlier) }
}

pub fn redo_change() {
  var later = newest_design()
  end_slide()
  if @history.redo(edit later) { keep(later) }
}

// A tab that the browser has frozen doesn't hear what other tabs save, so it has to look.
fn newest_design() -> Design {
  @saved.read_again()
  read_attempt_again()
  @design
}

fn read_attempt_again() {
  newest = @errand.map(it => errand_legs.load(it))
  if newest == @attempt { return }
  @attempt = newest
  forget_history()
}

// Undo would otherwise wipe out what was just done in another tab.
fn forget_history() {
  @history.clear()
  @slide = none
}

fn forget_own_history() {
  if @is_on_errand { @shelved_history.clear() } else { forget_history() }
}
