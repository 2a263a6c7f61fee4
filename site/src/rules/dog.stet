// A toy dog on wheels. He tugs along the pavement while his leash reaches it, and dangles by his
// harness when it doesn't.
import ./design { Notches, Play, Pup }
import ./leash
import ./linkage { Linkage }
import ./motion { Step, toward }
import ./opening { Squeeze }
import ./point { Direction, Point }
import ./sway { Load, Sway, keep_to }

must not panic

// The height of the ring on his harness, when his wheels are on the pavement.
pub const ring_height = 56.0

// These are in millimeters and seconds.
const gravity = 2600.0
const top_speed = 1500.0
const rolling_speed = 190.0
const wheel_grip = 1100.0
const wriggle = 420.0

// How quickly a dangling dog loses his speed, when he's playing and when he's staying.
const playful_drag = 0.9
const limp_drag = 2.0

// A dog lunges out to `far` and then rolls back to `near`. The three periods differ, so that their
// tugs sometimes add up and sometimes cancel.
data Habit { near: F64, far: F64, period: F64 }

table habit_of(pup: Pup) -> Habit {
  :frank => Habit { near: 270.0, far: 400.0, period: 3.1 }
  :fifi  => Habit { near: -170.0, far: -290.0, period: 4.3 }
  :bean  => Habit { near: 115.0, far: 190.0, period: 2.5 }
}

// Where his leash is held, and where he can be led. Both are far beyond the street.
pub type Hand = Point where it.is_within(4e4)
pub type Goal = Point where it.is_within(1e6)

pub type Urge = stay | play(clock: F64) | follow(Goal)

pub type Dog {
  pub readonly pup: Pup,
  pub readonly ring: Point,
  pub readonly leash: Linkage,
  pub readonly facing: F64,  // This goes from -1 to 1 as he turns from left to right.
  pub readonly is_tugging: Bool = false,
  is_staying: Bool = false,
  lunge: F64 = 0.0,  // The way that he throws his weight, which is felt even while he dangles.
  velocity: Point = Point {},
  squeeze: Squeeze = 0.0,
  sway: Sway,
}
  // His wheels are never under the pavement.
  claim @ring.y >= ring_height
  claim @ring.is_within(1e5) and @velocity.is_within(2000.0)
  claim @facing.abs() <= 1.0 and @lunge.abs() <= 1.0

pub spec fn Dog.is_seated_in(self, notches: Notches) -> Bool { @sway.is_seated_in(notches) }

pub fn Dog.new(pup: Pup, notches: Notches, play: Play, hand: Hand) -> Dog {
  claim result.pup == pup
  claim result.is_seated_in(notches) and keep_to(result.leash.shifts, notches, play)

  sway = Sway(notches)
  ring = Point { x: habit_of(pup).near, y: ring_height }
  linkage = leash.aim(sway.shifts(play), 0.0, hand, ring)
  var dog = Dog { pup, ring, leash: linkage, facing: ring.x.sign(), sway }

  // One long step opens the leash, and a short one then puts the dog at its end.
  dog.squeeze = leash.pay_out(dog.sway.shifts(play), 0.0, hand.distance_to(ring), 1.0)
  dog.advance(notches, play, hand, :stay, 0.001)
  dog.velocity = Point {}
  dog
}

pub fn Dog.is_airborne(self) -> Bool { @ring.y > ring_height + 1.0 }

pub fn Dog.is_wriggling(self) -> Bool { @is_airborne() and not @is_staying }

// How hard he pulls the walker to the right, from -1 to 1. A dog that's staying doesn't, even as
// he swings, since on curled legs each swing would drive the next.
pub fn Dog.tug(self, hand: Hand) -> F64 {
  claim result.abs() <= 1.0

  slant = if @is_tugging or @is_wriggling() { (@ring - hand).direction().x } else { 0.0 }
  (slant + @lunge).clamp(-1.0, 1.0)
}

pub fn Dog.advance(edit self, notches: Notches, play: Play, hand: Hand, urge: Urge, seconds: Step) {
  claim @pup == old @pup

  // The leash has the rivets that were asked for, as loose as was asked.
  claim @leash.shifts.size == notches.size and identical(@leash.shifts, @sway.shifts(play))
  claim if old @is_seated_in(notches) {
    @is_seated_in(notches) and keep_to(@leash.shifts, notches, play)
  }

  velocity = @obey(urge, seconds)
  @turn(velocity.x, seconds)
  wanted = rolled(@ring, velocity, seconds)

  @sway.advance(notches, if @is_staying { 0.0 } else { load_at(velocity.x) }, seconds)
  if @is_staying { @sway.settle(seconds) }
  shifts = @sway.shifts(play)
  paid_out =
    leash.pay_out(shifts, @squeeze, hand.distance_to(wanted), seconds, is_hanging: @is_airborne())

  // A hand on the pavement is below his harness, and the leash can't pull him any closer than that.
  rise = ring_height - hand.y
  is_too_short = rise > 0.0 and leash.span(shifts, paid_out) < rise
  @squeeze = if is_too_short { leash.nearest_spanning(shifts, @squeeze, rise) } else { paid_out }

  // The strips are stiff, so the dog goes where the leash ends. A pull gives him speed, but a shove
  // doesn't, or a leash that uncurls would throw him hard enough to curl itself up again.
  span = leash.span(shifts, @squeeze)
  ring = tether(wanted, hand, span)
  is_shoved = span > hand.distance_to(wanted) and not @is_airborne()
  carried_to = if is_shoved { wanted } else { ring }

  // A dog that's staying only keeps the part of his own speed that's in the way he went, and none
  // if an uncurling leash has flung him onward. A coil could otherwise toss him up, fold, and toss
  // him again.
  is_flung = is_shoved and (ring.x - wanted.x) * velocity.x.sign() > 1.0
  own_speed = if is_flung { 0.0 } else { speed_along(velocity, (carried_to - @ring).direction()) }
  fastest = if @is_staying { own_speed } else { top_speed }
  @velocity = velocity_between(@ring, carried_to, seconds, fastest)
  @ring = ring
  @leash = leash.aim(shifts, @squeeze, hand, ring)
}

// Where he would get to without a leash.
fn rolled(from: Point, velocity: Point, seconds: Step) -> Point {
  proved require from.is_within(1e5), velocity.is_within(2e7)

  claim result.is_within(2e6)

  free = from + velocity * seconds
  Point { x: free.x, y: max(free.y, ring_height) }
}

fn load_at(speed: F64) -> Load {
  proved require speed.abs() <= 2e7

  (speed / top_speed).clamp(-0.3, 0.3)
}

fn speed_along(velocity: Point, way: Direction) -> F64 {
  proved require velocity.is_within(2e7)

  claim 0.0 <= result <= top_speed

  velocity.dot(way).clamp(0.0, top_speed)
}

fn velocity_between(from: Point, to: Point, seconds: Step, fastest: F64) -> Point {
  proved require from.is_within(2e6), to.is_within(2e6), 0.0 <= fastest <= top_speed

  claim result.is_within(2000.0)

  (to - from).direction() * min(from.distance_to(to) / seconds, fastest)
}

// Returns the velocity that he would have without a leash.
fn Dog.obey(edit self, urge: Urge, seconds: Step) -> Point {
  claim result.is_within(2e7)

  @is_staying = urge is :stay
  match urge {
    :stay => {
      (@is_tugging, @lunge) = (false, 0.0)
      @coast(seconds)
    }
    :play(clock) => {
      habit = habit_of(@pup)
      @is_tugging = (clock / habit.period).floor_mod(1.0) < 0.55
      @lunge = if @is_tugging { habit.far.sign() } else { 0.0 }
      @head_for(if @is_tugging { habit.far } else { habit.near }, seconds)
    }
    :follow(pointer) => {
      (@is_tugging, @lunge) = (true, ((pointer.x - @ring.x) / 100.0).clamp(-1.0, 1.0))
      (pointer - @ring) * 12.0
    }
  }
}

// He only turns around for a real change of direction, and finishes a turn that he has begun.
fn Dog.turn(edit self, speed: F64, seconds: Step) {
  heading = if speed.abs() > 60.0 { speed } else { @facing }
  @facing = toward(@facing, if heading < 0.0 { -1.0 } else { 1.0 }, 16.0 * seconds)
}

// Once he's down, the pavement takes all of his weight. If his leash took any, he would creep
// toward the bottom of its swing.
fn Dog.coast(self, seconds: Step) -> Point {
  claim result.is_within(2e7)

  if @is_airborne() {
    return (@velocity + Point { y: -gravity } * seconds) * (1.0 - limp_drag * seconds)
  }

  Point {
    x: toward(@velocity.x, 0.0, wheel_grip * seconds),
    y: toward(@velocity.y, 0.0, gravity * seconds),
  }
}

fn Dog.head_for(self, goal: F64, seconds: Step) -> Point {
  proved require goal.abs() <= 1e5

  claim result.is_within(2e7)

  eagerness = ((goal - @ring.x) / 40.0).clamp(-1.0, 1.0)
  if @is_airborne() {
    kick = if @is_tugging { eagerness * wriggle } else { 0.0 }
    return (@velocity + Point { x: kick, y: -gravity } * seconds) * (1.0 - playful_drag * seconds)
  }

  Point {
    x: toward(@velocity.x, eagerness * rolling_speed, wheel_grip * seconds),
    y: @velocity.y - gravity * seconds,
  }
}

// The place nearest to `wanted` that's `span` from the hand and isn't under the pavement. A hand
// that's below his harness rolls him along the pavement, since it would otherwise vault him off it.
fn tether(wanted: Point, hand: Hand, span: F64) -> Point {
  proved require wanted.is_within(2e6), 0.0 <= span <= 4e4

  claim result.y >= ring_height and result.is_within(1e5)

  nearest = hand + (wanted - hand).direction() * span
  is_rolled = hand.y < ring_height and wanted.y <= ring_height
  if nearest.y >= ring_height and not is_rolled { return nearest }
  drop = hand.y - ring_height
  along = max(span * span - drop * drop, 0.0).sqrt()
  Point { x: hand.x + along.copysign(wanted.x - hand.x), y: ring_height }
}
