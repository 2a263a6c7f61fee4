// The toy in motion, and what the tinkerer's hands are doing to it.
import widgets/toasts
import ./bests
import ./rules/course { Course }
import ./rules/design { Pup }
import ./rules/errands { count_off_center }
import ./rules/opening { Percent, squeeze_at }
import ./rules/point { Point }
import ./rules/run { Run }
import ./rules/stunts { Stunt }
import ./rules/toy { Controls, Lead, Toy }
import ./rules/trail { Trail }
import ./trophies
import ./workshop

pub var toy = Toy(workshop.design)

// He opens part of the way as the page loads, which shows what the handles are for.
pub var handles: Percent = 25

pub var are_dogs_staying = Window.matches_media("(prefers-reduced-motion: reduce)")
var lead: Lead? = none

pub var is_showing_reach = false
live legs = workshop.design.legs

pub live trail: Trail? = if @is_showing_reach or workshop.is_on_errand {
  Trail(@legs)
} else {
  none
}

live sights: List<Point> = (@trail?.places() else []) + (workshop.errand?.outline() else [])

// These two are none outside an errand.
pub live course: Course? = Course(try workshop.errand, try @trail)
pub var current_run: Run? = none

live controls = Controls {
  handles: squeeze_at(@handles),
  is_bowing: take_bow.running and not workshop.is_on_errand,
  are_dogs_staying: @are_dogs_staying,
  lead: @lead,
}

task animate {
  var last_frame = await Window.next_frame()
  loop {
    now = await Window.next_frame()
    @toy.advance(workshop.design, @controls, (now - last_frame) / 1000.0, sights: @sights)
    last_frame = now
    follow_run()
    applaud()
  }
}

// A run has to hear of a moved rivet before the next frame, however long that is in coming.
task watch_rivets {
  restart on @course

  follow_run()
}

fn follow_run() {
  if @course is some(course) and edit @current_run is some(run) and run.follow(course, edit @toy) {
    celebrate()
  }
}

fn celebrate() {
  errand = workshop.errand else return
  off_center = count_off_center(@legs)
  score = "Errand {errand.number} won, with {off_center.with_noun("rivet", "rivets")} off center!"
  verdict = if errand.earns_star(off_center) { "That's a star." } else { "Par is {errand.par()}." }
  cheer("{score} {verdict}", bests.record(errand, off_center))
}

fn applaud() {
  for stunt in Stunt.all {
    if not (stunt.is_being_done(@toy) and trophies.win(stunt)) { continue }
    tally = "That's {trophies.won.size} of {Stunt.all.size} stunts."
    cheer("{stunt.title}! {tally}", trophies.is_saved(stunt))
  }
}

fn cheer(news: Str, is_saved: Bool) {
  warning = if is_saved { "" } else { " This browser wouldn't save it." }
  toasts.show("{news}{warning}", kind: :success, duration: 3s)
}

// Builds the toy afresh from what's on the workbench, folded flat and upright.
pub fn start_flat() {
  take_bow.stop()
  set_handles(0)
  @toy = Toy(workshop.design, sights: @sights)
  @current_run = @course.map(it => Run(it))
}

// Taking hold of the handles ends a show.
pub fn set_handles(percent: Percent) {
  put_on_show.stop()
  @handles = percent
}

// He bends over for as long as this runs, except on an errand.
pub action take_bow() {
  restart if running

  await sleep(1.4s)
}

pub action put_on_show() {
  skip if running

  @handles = 0
  await sleep(1s)

  // On a slow screen he moves in slow motion, and a run still has to go from flat to the limit.
  await until @toy.squeeze == 0.0 or not workshop.is_on_errand
  @handles = 100
  await sleep(2s)
  take_bow()
  await sleep(2.5s)
  await until @toy.squeeze == 1.0 or not workshop.is_on_errand
  @handles = 0
}

pub fn show_reach(should_show: Bool) { @is_showing_reach = should_show }
pub fn tell_dogs_to_stay(should_stay: Bool) { @are_dogs_staying = should_stay }

// A pointer that's kilometers from the street, or on a stage with no size, leads nowhere.
pub fn lead_dog(pup: Pup, to: Point) {
  if to.is_within(1e6) { @lead = Lead { pup, to } }
}

pub fn release_dog() { @lead = none }
