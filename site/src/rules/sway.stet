// Loose rivets. Each slips a little along the slots of its two strips, which turns its cell by a
// few degrees, and the turns add up along the linkage.
import ./cell { Shift }
import ./design { Notches, Play, fewest_cells, most_cells, most_notches }
import ./motion { Step, is_between, toward }

must not panic

// These set how a linkage swings. Each rivet is a weight on a spring, tied to its two neighbors.
const stiffness = 5.0
const coupling = 26.0
const damping = 1.1

const notches_a_second = 30.0

// How much of its slip and its speed a settling rivet loses in a second, on top of the damping.
const friction = 0.03

// A steady load of 1 is about enough to take up all of the play, clockwise.
pub type Load = F64 where -128.0 <= it <= 128.0

// Where a rivet rests, in notches. It slides to the notch that was chosen.
type Seat = F64 where -most_notches <= it <= most_notches

// The share of the play that's taken up.
type Slip = F64 where -1.0 <= it <= 1.0

// Damping outweighs the hardest push well before this.
type Speed = F64 where -1e4 <= it <= 1e4

data Slide { seat: Seat, slip: Slip = 0.0, speed: Speed = 0.0 }

pub type Sway { slides: List<Slide> }
  claim fewest_cells <= @slides.size <= most_cells

pub spec fn Sway.is_seated_in(self, notches: Notches) -> Bool {
  @slides.size == notches.size
    and every index, slide in @slides { slide.seat == F64(notches[index]) }
}

// Whether there's a rivet for each notch, and none is further from it than the play.
pub spec fn keep_to(shifts: [Shift], notches: Notches, play: Play) -> Bool {
  shifts.size == notches.size
    and every index, shift in shifts { is_in_play(shift, F64(notches[index]), play) }
}

spec fn is_in_play(shift: Shift, seat: F64, play: Play) -> Bool {
  (shift * 100.0 - seat).abs() <= F64(play) / 10.0 + 1e-9
}

pub fn Sway.new(notches: Notches) -> Sway {
  claim result.is_seated_in(notches)

  Sway { slides: notches.map(notch => Slide { seat: F64(notch) }) }
}

// Where each rivet is just now.
pub fn Sway.shifts(self, play: Play) -> List<Shift> {
  claim result.size == @slides.size
  claim every index, shift in result { is_in_play(shift, @slides[index].seat, play) }
  claim every notches: Notches {
    if @is_seated_in(notches) { keep_to(result, notches, play) }
  }

  @slides.map(slide => slide.shift(play))
}

fn Slide.shift(self, play: Play) -> Shift {
  claim is_in_play(result, @seat, play)

  (@seat + @slip * F64(play) / 10.0) / 100.0
}

pub fn Sway.advance(edit self, notches: Notches, load: Load, seconds: Step) {
  claim @slides.size == notches.size

  // No shaking unseats a rivet. One whose notch has changed never slides away from it, or past it.
  claim if old @is_seated_in(notches) { @is_seated_in(notches) }
  claim every index in 0..min(notches.size, old @slides.size) {
    is_between(@slides[index].seat, old @slides[index].seat, F64(notches[index]))
  }

  @slides.truncate(notches.size)
  for notch in notches[@slides.size..] { @slides.push(Slide { seat: F64(notch) }) }

  slips = @slides.map(slide => slide.slip)
  for index, notch in notches {
    // The first cell has the most leverage on it, so it moves first and a wave runs outward.
    leverage = 2.0 * (1.0 - F64(index) / F64(notches.size))
    push = stiffness * (load * leverage - slips[index]) + coupling * neighbors_pull(slips, index)
    prove 0.0 <= leverage <= 2.0
    prove push.abs() <= 3000.0
    edit slide = @slides[index]
    slide.seat = toward(slide.seat, F64(notch), notches_a_second * seconds)
    slide.rattle(push, seconds)
  }
}

// Damping alone never quite stops a rivet, and the least slip moves the highlight among cells that
// tie. This is too slight to notice in a swing, but ends one with every rivet right in its notch.
pub fn Sway.settle(edit self, seconds: Step) {
  claim @slides.size == old @slides.size
  claim every index, slide in @slides { slide.seat == old @slides[index].seat }

  for edit slide in @slides {
    slide.slip = toward(slide.slip, 0.0, friction * seconds)
    slide.speed = toward(slide.speed, 0.0, friction * seconds)
  }
}

// The sway brought to a halt, with only this share of each rivet's slip.
pub fn Sway.halted_at(self, share: F64) -> Sway {
  proved require 0.0 <= share <= 1.0

  claim identical(result.centered(), @centered())

  Sway { slides: @slides.map(slide => Slide { seat: slide.seat, slip: slide.slip * share }) }
}

// With every rivet at rest in the middle of its play.
pub fn Sway.centered(self) -> Sway {
  claim every notches: Notches {
    every play: Play {
      if @is_seated_in(notches) { keep_to(result.shifts(play), notches, 0) }
    }
  }

  Sway { slides: @slides.map(slide => Slide { seat: slide.seat }) }
}

fn neighbors_pull(slips: [Slip], index: Int) -> F64 {
  require 0 <= index < slips.size

  claim result.abs() <= 4.0

  (below, above) = (slips[max(index - 1, 0)], slips[min(index + 1, slips.size - 1)])
  below + above - 2.0 * slips[index]
}

fn Slide.rattle(edit self, push: F64, seconds: Step) {
  require push.abs() <= 3000.0

  claim @seat == old @seat

  speed = @speed + (push - damping * @speed) * seconds
  slip = @slip + speed * seconds
  prove speed.abs() <= 1e4
  prove slip.abs() <= 1e3 and (speed * -0.3).abs() <= 1e4

  // The rivet bounces off the end of its play.
  @slip = slip.clamp(-1.0, 1.0)
  @speed = if slip.abs() > 1.0 { speed * -0.3 } else { speed }
}
