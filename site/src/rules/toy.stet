// The whole toy as it moves. It knows nothing about the page.
import ./bow_guard { BowGuard }
import ./camera { Camera }
import ./design { Design, Notches, Part, Play, Pup }
import ./dog { Dog, Goal, Urge }
import ./linkage { Linkage }
import ./motion { Step, eased, is_between, toward }
import ./opening { Squeeze, open }
import ./outline { are_all_in_view, outline, outline_has_everything, shows_all }
import ./point { Point }
import ./sway { Load, Sway, keep_to }
import ./tether { Hand }
import ./walker { Lift, Walker, bowing_on_still_rivets_never_lifts_him }

must not panic

// Full squeezes in a second. The legs trail the handles a little, so a jerk becomes a leap.
const squeeze_speed = 2.2

// A full bow, in radians, and how many of them he could make in a second.
const deepest_bow = 1.2
const bow_speed = 2.0

// In seconds. A hidden tab gets no frames, so a long gap counts as a short one.
const shortest_frame = 1e-5
const longest_frame = 0.05
const longest_step = 0.02

// A dog that's being pulled toward a point.
pub data Lead { pup: Pup, to: Goal }

// What the tinkerer is doing to the toy.
pub data Controls {
  handles: Squeeze = 0.0,
  is_bowing: Bool = false,
  are_dogs_staying: Bool = false,
  lead: Lead? = none,
}

pub type Toy {
  clock: F64 = 0.0,
  pub readonly squeeze: Squeeze = 0.0,
  bow: F64 = 0.0,
  bow_guard: BowGuard = BowGuard(),
  sway: Sway,
  pub readonly walker: Walker,
  pub readonly dogs: List<Dog>,
  pub readonly camera: Camera,
}
  claim @dogs.size == Pup.all.size and every index, dog in @dogs { Int(dog.pup) == index }
  claim 0.0 <= @bow <= 1.0

pub spec fn Toy.has_legs_seated_in(self, legs: Notches) -> Bool { @sway.is_seated_in(legs) }

// Whether every rivet has finished sliding to its notch.
spec fn Toy.is_seated_in(self, design: Design) -> Bool {
  @sway.is_seated_in(design.legs)
    and every dog in @dogs { dog.is_seated_in(design.notches(:leash(dog.pup))) }
}

// Whether each linkage has the rivets of its own part of the design, give or take the play.
spec fn Toy.keeps_to(self, design: Design) -> Bool {
  every part: Part {
    keep_to(@linkage(part).shifts, design.notches(part), design.play)
  }
}

// How high his shoes were before a bow that he's starting or has made, if he's being left alone.
spec fn Toy.lift_before_bow(self, controls: Controls) -> Lift? {
  if controls.handles != @squeeze or not controls.are_dogs_staying or controls.lead is not none {
    return none
  }

  if controls.is_bowing and @bow == 0.0 { @walker.lift } else { @bow_guard.lift_before_bow }
}

// Whether the guard remembers this height, and his shoes are where it allows.
spec fn Toy.is_guarded(self, lift_before_bow: Lift?, play: Play) -> Bool {
  identical(@bow_guard.lift_before_bow, lift_before_bow)
    and @bow_guard.allows(@walker.lift, @sway, play, @squeeze)
}

spec fn Toy.is_in_view(self) -> Bool { are_all_in_view(@walker, @dogs, @camera) }

// He starts folded flat. `sights` are other points that the camera has to keep in view.
pub fn Toy.new(design: Design, sights: [Point] = []) -> Toy {
  claim result.is_seated_in(design) and result.keeps_to(design)
  claim result.is_in_view() and shows_all(sights, result.camera)

  sway = Sway(design.legs)
  walker = Walker(sway.shifts(design.play), 0.0)
  dogs =
    Pup.all.map(pup => Dog(pup, design.notches(:leash(pup)), design.play, hand_for(pup, walker)))
  camera = Camera.around(outline(walker, dogs, sights))
  proof outline_has_everything(walker, dogs, sights, camera)
  Toy { sway, walker, dogs, camera }
}

pub fn Toy.linkage(self, part: Part) -> read Linkage {
  match part {
    :legs => @walker.legs
    :leash(pup) => @dogs[Int(pup)].leash
  }
}

// Puts the legs' rivets straight into these notches, without waiting for them to slide there.
pub fn Toy.seat_legs(edit self, legs: Notches) {
  claim @has_legs_seated_in(legs) and identical(self, Toy { ..old self, sway: @sway })

  @sway = Sway(legs)
}

// A slow frame is cut into steps, so that the toy moves the same way on any screen.
pub fn Toy.advance(
  edit self,
  design: Design,
  controls: Controls,
  seconds: F64,
  sights: [Point] = [],
) {
  claim if old @is_seated_in(design) { @is_seated_in(design) }
  claim if old @is_seated_in(design) and seconds >= shortest_frame { @keeps_to(design) }
  claim is_between(@squeeze, old @squeeze, controls.handles)
  claim if seconds >= shortest_frame {
    identical(@walker.legs.opening, open(@walker.legs.shifts, @squeeze))
  }

  // Neither a bow nor its swing lifts him, for as long as he's left alone.
  spec lift_before_bow = old @lift_before_bow(controls)
  claim if seconds >= shortest_frame { @is_guarded(lift_before_bow, design.play) }

  claim if old @is_in_view() or seconds >= shortest_frame { @is_in_view() }
  claim if seconds >= shortest_frame { shows_all(sights, @camera) }

  if seconds.is_nan() or seconds < shortest_frame { return }
  frame = min(seconds, longest_frame)
  steps = (frame / longest_step).ceil().to_int_clamped(1, 3)
  step: Step = frame / F64(steps)
  spec was_seated = @is_seated_in(design)
  for done in 0..steps {
    invariant if was_seated { @is_seated_in(design) }
    invariant if was_seated and done > 0 { @keeps_to(design) }
    invariant identical(@lift_before_bow(controls), lift_before_bow)
    invariant if done > 0 { @is_guarded(lift_before_bow, design.play) }

    @clock += step
    @move_walker(design, controls, step)
    @move_dogs(design, controls, step)
  }

  @camera.follow(outline(@walker, @dogs, sights), frame)
  proof outline_has_everything(@walker, @dogs, sights, @camera)
}

fn Toy.move_walker(edit self, design: Design, controls: Controls, seconds: Step) {
  claim identical(@dogs, old @dogs)

  // The legs open by the toy's own squeeze, which heads for the handles and never passes them.
  claim identical(@walker.legs.opening, open(@walker.legs.shifts, @squeeze))
  claim is_between(@squeeze, old @squeeze, controls.handles)
  claim @squeeze == controls.handles or @squeeze != old @squeeze
  claim if old @sway.is_seated_in(design.legs) {
    @sway.is_seated_in(design.legs) and keep_to(@walker.legs.shifts, design.legs, design.play)
  }

  spec lift_before_bow = old @lift_before_bow(controls)
  claim identical(@lift_before_bow(controls), lift_before_bow)
  claim @is_guarded(lift_before_bow, design.play)

  is_left_alone =
    controls.handles == @squeeze and controls.are_dogs_staying and controls.lead is none
  is_starting_bow = controls.is_bowing and @bow == 0.0
  @bow_guard.watch(is_left_alone, is_starting_bow, @walker.lift)

  squeeze = toward(@squeeze, controls.handles, squeeze_speed * seconds)
  prove is_between(squeeze, @squeeze, controls.handles)
  prove squeeze == controls.handles or squeeze != @squeeze

  // No hand squeezes quite evenly, so working the handles sets loose rivets swinging too.
  jolt = if squeeze == @squeeze { 0.0 } else { (squeeze - @squeeze).sign() }
  @sway.advance(design.legs, @load_on_legs(jolt), seconds)
  if controls.are_dogs_staying { @sway.settle(seconds) }
  @squeeze = squeeze
  @bow = toward(@bow, if controls.is_bowing { 1.0 } else { 0.0 }, bow_speed * seconds)
  prove @bow > 0.0 or not controls.is_bowing

  @bow_guard.rein_in(edit @sway, design.play, @squeeze)
  @walker = @walker_with(design.play)
  proof bowing_on_still_rivets_never_lifts_him(
    @sway.shifts(design.play),
    @squeeze,
    deepest_bow * eased(@bow),
  )
}

fn Toy.load_on_legs(self, jolt: F64) -> Load {
  proved require jolt.abs() <= 1.0

  var tugs = 0.0
  for index, dog in @dogs {
    invariant tugs.abs() <= F64(2 * index)

    tugs += dog.tug(hand_for(dog.pup, @walker))
  }

  jolt + tugs + @bow
}

fn Toy.walker_with(self, play: Play) -> Walker {
  Walker(@sway.shifts(play), @squeeze, bow: deepest_bow * eased(@bow))
}

// How far the play in the rivets has carried his head from where snug ones would hold it.
pub fn Toy.swayed_by(self) -> F64 {
  @walker.place_of(:head).distance_to(@walker_with(0).place_of(:head))
}

fn Toy.move_dogs(edit self, design: Design, controls: Controls, seconds: Step) {
  claim identical(@sway, old @sway) and identical(@walker, old @walker)
  claim every index, dog in @dogs {
    notches = design.notches(:leash(dog.pup))
    if old @dogs[index].is_seated_in(notches) {
      dog.is_seated_in(notches) and keep_to(dog.leash.shifts, notches, design.play)
    }
  }

  for edit dog in @dogs {
    urge = controls.urge_for(dog.pup, @clock)
    dog.advance(
      design.notches(:leash(dog.pup)),
      design.play,
      hand_for(dog.pup, @walker),
      urge,
      seconds,
    )
  }
}

fn Controls.urge_for(self, pup: Pup, clock: F64) -> Urge {
  if @lead is some(lead) and lead.pup == pup { return :follow(lead.to) }
  if @are_dogs_staying { :stay } else { :romp(clock) }
}

fn hand_for(pup: Pup, walker: Walker) -> Hand {
  walker.place_of(if pup == :fifi { :back_hand } else { :front_hand })
}
