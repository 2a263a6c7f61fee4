// The draft that's on the workbench, which is the tinkerer's own or an errand's, and saving it in
// the browser.
import storage
import ./errand_legs
import ./rules/design { Design, Notch, Notches, Part, Play, fewest_cells, most_cells }
import ./rules/draft { Draft, Slider }
import ./rules/errands { Errand }
import ./rules/shapes { Shape, mirrored }

// An errand's draft lies on top of the tinkerer's own, which waits there with its Undo.
data Bench { own: Draft, on_top: Draft? = none }

fn Bench.draft(self) -> edit Draft {
  if edit @on_top is some(draft) { draft } else { @own }
}

live saved = storage.slot("design", Design {}, on.outside_change: reload_own())
live other_tabs = storage.watch(errand_legs.prefix, on.outside_change: reload_errand())
var bench = Bench { own: Draft.own(@saved.value) }

// The linkage that's being worked on.
pub var part = Part.legs

pub live errand: Errand? = @bench.draft().errand
pub live is_on_errand = @errand is not none
pub live design: Design = @bench.draft().design
pub live notches: Notches = @design.notches(@part)
pub live can_add_cell = not @is_on_errand and @notches.size < most_cells
pub live can_remove_cell = not @is_on_errand and @notches.size > fewest_cells
pub live can_undo = @bench.draft().can_undo()
pub live can_redo = @bench.draft().can_redo()

pub fn select(chosen: Part) {
  if not @is_on_errand { @part = chosen }
}

// With no errand, this brings back the tinkerer's own design.
pub fn put_on_bench(chosen: Errand?) {
  if chosen == @errand { return }
  end_slide()
  @bench.on_top = chosen.map(it => Draft.of(errand_legs.load(it)))
  @part = :legs
}

pub fn set_play(play: Play) { change(it => it.play = play, during: :looseness) }

// The cell may have been undone, or removed in another tab, while its rivet was being held.
pub fn set_notch(owner: Part, cell: Size, notch: Notch) {
  change(
    it => if cell < it.notches(owner).size { it.notches(owner)[cell] = notch },
    during: :rivet(owner, cell),
  )
}

pub fn end_slide() { @bench.draft().end_slide() }

pub fn add_cell() {
  rebuild(it => if it.size < most_cells { it + [0] } else { it })
}

pub fn remove_cell() {
  rebuild(it => if it.size > fewest_cells { it[..it.size - 1] } else { it })
}

pub fn apply(shape: Shape) { rebuild(it => shape.applied_to(it)) }
pub fn mirror() { rebuild(mirrored) }

pub fn start_over() {
  fresh = @bench.draft().untouched()
  change(it => it = fresh)
}

pub fn take_hint() {
  current = @bench.draft().attempt() else return
  rebuild(it => current.with_legs(it).hinted())
}

fn rebuild(rebuilt: fn(Notches) -> Notches) {
  chosen = @part
  change(it => it.notches(chosen) = rebuilt(it.notches(chosen)))
}

pub fn undo_change() { revise(draft => draft.undo()) }
pub fn redo_change() { revise(draft => draft.redo()) }

fn change(make_change: fn(edit Design), during: Slider? = none) {
  revise(draft => {
    var changed = copy draft.design
    make_change(edit changed)
    draft.change(changed, during: during)
  })
}

// `make_revision` returns whether there's anything to save.
fn revise(make_revision: fn(edit Draft) -> Bool) {
  // A tab that the browser has frozen doesn't hear what other tabs save, so it has to look.
  @saved.read_again()
  reload_errand()
  if not make_revision(edit @bench.draft()) { return }
  match @bench.draft().attempt() {
    none => @saved.set(@design)
    some(attempt) => errand_legs.save(attempt)
  }
}

// What another tab has saved becomes a new draft, since Undo would otherwise wipe it out.
fn reload_own() { @bench.own = Draft.own(@saved.value) }

fn reload_errand() {
  newest = Draft.of(errand_legs.load(@errand else return))
  if newest.design != @design { @bench.on_top = newest }
}
