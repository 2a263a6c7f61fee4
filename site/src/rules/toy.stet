// The whole toy as it moves. It knows nothing about the page.
import ./camera { Camera }
import ./design { Design, Part, Play, Pup }
import ./dog { Dog, Goal, Hand, Urge }
import ./linkage { Linkage }
import ./motion { Step, eased, toward }
import ./opening { Squeeze }
import ./sway { Sway }
import ./walker { Walker }

// Full squeezes in a second. The legs trail the handles a little, so a jerk becomes a leap.
const squeeze_speed = 2.2

// A full bow, in radians, and how many of them he could make in a second.
const deepest_bow = 1.2
const bow_speed = 2.0

// In seconds. A hidden tab gets no frames, so a long gap counts as a short one.
const shortest_frame = 1e-5
const longest_frame = 0.05
const longest_step = 0.02

// A dog that's being pulled toward a point.
pub data Lead { pup: Pup, to: Goal }

// What the tinkerer is doing to the toy.
pub data Controls {
  handles: Squeeze = 0.0,
  is_bowing: Bool = false,
  are_dogs_staying: Bool = false,
  lead: Lead? = none,
}

pub type Toy {
  clock: F64 = 0.0,
  squeeze: Squeeze = 0.0,
  bow: F64 = 0.0,
  sway: Sway,
  pub readonly walker: Walker,
  pub readonly dogs: List<Dog>,
  pub readonly camera: Camera,
}

// He starts folded flat.
pub fn Toy.new(design: Design) -> Toy {
  sway = Sway(design.legs)
  walker = Walker(sway.shifts(design.play), 0.0)
  dogs =
    Pup.all.map(pup => Dog(pup, design.notches(:leash(pup)), design.play, hand_for(pup, walker)))
  Toy { sway, walker, dogs, camera: Camera.around(walker.outline()) }
}

pub fn Toy.linkage(self, part: Part) -> read Linkage {
  match part {
    :legs => @walker.legs
    :leash(pup) => @dogs[Int(pup)].leash
  }
}

// A slow frame is cut into steps, so that the toy moves the same way on any screen.
pub fn Toy.advance(edit self, design: Design, controls: Controls, seconds: F64) {
  if seconds.is_nan() or seconds < shortest_frame { return }
  frame = min(seconds, longest_frame)
  steps = (frame / longest_step).ceil().to_int_clamped(1, 3)
  step: Step = frame / F64(steps)
  for _ in 0..steps {
    @clock += step
    @move_walker(design, controls, step)
    @move_dogs(design, controls, step)
  }

  @camera.follow(@walker.outline() + @dogs.map(dog => dog.ring), frame)
}

fn Toy.move_walker(edit self, design: Design, controls: Controls, seconds: Step) {
  squeeze = toward(@squeeze, controls.handles, squeeze_speed * seconds)

  // No hand squeezes quite evenly, so working the handles sets loose rivets swinging too.
  jolt = if squeeze == @squeeze { 0.0 } else { (squeeze - @squeeze).sign() }
  tugs = @dogs.sum(dog => dog.tug(hand_for(dog.pup, @walker)))
  @sway.advance(design.legs, jolt + tugs + @bow, seconds)
  @squeeze = squeeze
  @bow = toward(@bow, if controls.is_bowing { 1.0 } else { 0.0 }, bow_speed * seconds)
  @walker = @walker_with(design.play)
}

fn Toy.walker_with(self, play: Play) -> Walker {
  Walker(@sway.shifts(play), @squeeze, bow: deepest_bow * eased(@bow))
}

// How far the play in the rivets has carried his head from where snug ones would hold it.
pub fn Toy.swayed_by(self) -> F64 {
  @walker.place_of(:head).distance_to(@walker_with(0).place_of(:head))
}

fn Toy.move_dogs(edit self, design: Design, controls: Controls, seconds: Step) {
  for edit dog in @dogs {
    urge = controls.urge_for(dog.pup, @clock)
    dog.advance(
      design.notches(:leash(dog.pup)),
      design.play,
      hand_for(dog.pup, @walker),
      urge,
      seconds,
    )
  }
}

fn Controls.urge_for(self, pup: Pup, clock: F64) -> Urge {
  if @lead is some(lead) and lead.pup == pup { return :follow(lead.to) }
  if @are_dogs_staying { :stay } else { :play(clock) }
}

fn hand_for(pup: Pup, walker: Walker) -> Hand {
  walker.place_of(if pup == :fifi { :back_hand } else { :front_hand })
}
