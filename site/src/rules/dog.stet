// A toy dog on wheels. He tugs along the pavement while his leash reaches it, and dangles by his
// harness when it doesn't.
import ./design { Notches, Play, Pup }
import ./leash
import ./linkage { Linkage }
import ./motion { Step, toward }
import ./opening { Squeeze }
import ./point { Point }
import ./sway { Load, Sway, keep_to }
import ./tether { Hand, Trip, is_off_pavement, ring_height, top_speed }

must not panic

// These are in millimeters and seconds.
const gravity = 2600.0
const rolling_speed = 190.0
const wheel_grip = 1100.0
const wriggle = 420.0

// A shove of more than this many millimeters, in the way that he's going, is a fling.
const least_fling = 1.0

// How quickly a dangling dog loses his speed, when he's romping and when he's staying.
const romping_drag = 0.9
const limp_drag = 2.0

// A dog lunges out to `far` and then rolls back to `near`. The three periods differ, so that their
// tugs sometimes add up and sometimes cancel.
data Habit { near: F64, far: F64, period: F64 }

table habit_of(pup: Pup) -> Habit {
  :frank => Habit { near: 270.0, far: 400.0, period: 3.1 }
  :fifi  => Habit { near: -170.0, far: -290.0, period: 4.3 }
  :bean  => Habit { near: 115.0, far: 190.0, period: 2.5 }
}

// Where he can be led, which may be far beyond the street.
pub type Goal = Point where it.is_within(1e6)

pub type Urge = stay | romp(clock: F64) | follow(Goal)

pub type Dog {
  pub readonly pup: Pup,
  pub readonly ring: Point,
  pub readonly leash: Linkage,
  pub readonly facing: F64,  // This goes from -1 to 1 as he turns from left to right.
  pub readonly is_tugging: Bool = false,
  is_staying: Bool = false,
  lunge: F64 = 0.0,  // The way that he throws his weight, which is felt even while he dangles.
  velocity: Point = Point {},
  squeeze: Squeeze = 0.0,
  sway: Sway,
}
  // His wheels are never under the pavement.
  claim @ring.y >= ring_height
  claim @ring.is_within(1e5) and @velocity.is_within(2000.0)
  claim @facing.abs() <= 1.0 and @lunge.abs() <= 1.0

pub spec fn Dog.is_seated_in(self, notches: Notches) -> Bool { @sway.is_seated_in(notches) }

pub fn Dog.new(pup: Pup, notches: Notches, play: Play, hand: Hand) -> Dog {
  claim result.pup == pup
  claim result.is_seated_in(notches) and keep_to(result.leash.shifts, notches, play)

  sway = Sway(notches)
  ring = Point { x: habit_of(pup).near, y: ring_height }
  linkage = leash.aim(sway.shifts(play), 0.0, hand, ring)
  var dog = Dog { pup, ring, leash: linkage, facing: ring.x.sign(), sway }

  // One long step opens the leash, and a short one then puts the dog at its end.
  dog.squeeze = leash.pay_out(dog.sway.shifts(play), 0.0, hand.distance_to(ring), 1.0)
  dog.advance(notches, play, hand, :stay, 0.001)
  dog.velocity = Point {}
  dog
}

pub fn Dog.is_airborne(self) -> Bool { is_off_pavement(@ring) }

pub fn Dog.is_wriggling(self) -> Bool { @is_airborne() and not @is_staying }

// How hard he pulls the walker to the right, from -1 to 1. A dog that's staying doesn't, even as
// he swings, since on curled legs each swing would drive the next.
pub fn Dog.tug(self, hand: Hand) -> F64 {
  claim result.abs() <= 1.0

  slant = if @is_tugging or @is_wriggling() { (@ring - hand).direction().x } else { 0.0 }
  (slant + @lunge).clamp(-1.0, 1.0)
}

pub fn Dog.advance(edit self, notches: Notches, play: Play, hand: Hand, urge: Urge, seconds: Step) {
  claim @pup == old @pup

  // The leash has the rivets that were asked for, as loose as was asked.
  claim @leash.shifts.size == notches.size and identical(@leash.shifts, @sway.shifts(play))
  claim if old @is_seated_in(notches) {
    @is_seated_in(notches) and keep_to(@leash.shifts, notches, play)
  }

  @is_staying = urge is :stay
  match urge {
    :stay => @go_limp(notches, play, hand, seconds)
    :romp(clock) => @strain(@romp(clock, seconds), notches, play, hand, seconds)
    :follow(goal) => @strain(@chase(goal), notches, play, hand, seconds)
  }
}

// Takes him as far as his leash allows. `velocity` is what he would have without it.
fn Dog.travel(edit self, velocity: Point, play: Play, hand: Hand, seconds: Step) -> Trip {
  proved require velocity.is_within(2e7)

  claim @pup == old @pup and identical(@sway, old @sway)
  claim identical(@leash.shifts, @sway.shifts(play))

  shifts = @sway.shifts(play)
  trip = Trip(@ring, velocity, hand, shifts, @squeeze, seconds)
  @turn(velocity.x, seconds)
  (@ring, @squeeze) = (trip.to, trip.squeeze)
  @leash = leash.aim(shifts, @squeeze, hand, @ring)
  trip
}

// He only turns around for a real change of direction, and finishes a turn that he has begun.
fn Dog.turn(edit self, speed: F64, seconds: Step) {
  heading = if speed.abs() > 60.0 { speed } else { @facing }
  @facing = toward(@facing, if heading < 0.0 { -1.0 } else { 1.0 }, 16.0 * seconds)
}

// A dog that's romping or being led shakes his leash, and keeps whatever speed it gives him.
fn Dog.strain(edit self, velocity: Point, notches: Notches, play: Play, hand: Hand, seconds: Step) {
  proved require velocity.is_within(2e7)

  @sway.advance(notches, load_at(velocity.x), seconds)
  trip = @travel(velocity, play, hand, seconds)
  @velocity = trip.velocity(seconds, top_speed)
}

fn load_at(speed: F64) -> Load {
  proved require speed.abs() <= 2e7

  (speed / top_speed).clamp(-0.3, 0.3)
}

// This and `chase` return the velocity that he would have without a leash.
fn Dog.romp(edit self, clock: F64, seconds: Step) -> Point {
  claim result.is_within(2e7)

  habit = habit_of(@pup)
  @is_tugging = (clock / habit.period).floor_mod(1.0) < 0.55
  @lunge = if @is_tugging { habit.far.sign() } else { 0.0 }
  @head_for(if @is_tugging { habit.far } else { habit.near }, seconds)
}

fn Dog.chase(edit self, goal: Goal) -> Point {
  claim result.is_within(2e7)

  (@is_tugging, @lunge) = (true, ((goal.x - @ring.x) / 100.0).clamp(-1.0, 1.0))
  (goal - @ring) * 12.0
}

fn Dog.head_for(self, goal: F64, seconds: Step) -> Point {
  proved require goal.abs() <= 1e5

  claim result.is_within(2e7)

  eagerness = ((goal - @ring.x) / 40.0).clamp(-1.0, 1.0)
  if @is_airborne() {
    kick = if @is_tugging { eagerness * wriggle } else { 0.0 }
    return (@velocity + Point { x: kick, y: -gravity } * seconds) * (1.0 - romping_drag * seconds)
  }

  Point {
    x: toward(@velocity.x, eagerness * rolling_speed, wheel_grip * seconds),
    y: @velocity.y - gravity * seconds,
  }
}

// The rest of this file is about a dog that's staying. He has to come to rest, so he doesn't tug,
// his leash's rivets settle, and the leash gives him no speed.
fn Dog.go_limp(edit self, notches: Notches, play: Play, hand: Hand, seconds: Step) {
  (@is_tugging, @lunge) = (false, 0.0)
  @sway.advance(notches, 0.0, seconds)
  @sway.settle(seconds)
  velocity = @coast(seconds)
  trip = @travel(velocity, play, hand, seconds)
  @velocity = trip.velocity(seconds, speed_left(velocity, trip))
}

// Once he's down, the pavement takes all of his weight. If his leash took any, he would creep
// toward the bottom of its swing.
fn Dog.coast(self, seconds: Step) -> Point {
  claim result.is_within(2e7)

  if @is_airborne() {
    return (@velocity + Point { y: -gravity } * seconds) * (1.0 - limp_drag * seconds)
  }

  Point {
    x: toward(@velocity.x, 0.0, wheel_grip * seconds),
    y: toward(@velocity.y, 0.0, gravity * seconds),
  }
}

// He only keeps the part of his own speed that's in the way he went, and none if an uncurling leash
// has flung him onward. A coil could otherwise toss him up, fold, and toss him again.
fn speed_left(velocity: Point, trip: Trip) -> F64 {
  proved require velocity.is_within(2e7)

  claim 0.0 <= result <= top_speed

  if trip.shove() * velocity.x.sign() > least_fling { return 0.0 }
  velocity.dot(trip.heading()).clamp(0.0, top_speed)
}
