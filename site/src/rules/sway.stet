// Loose rivets. Each slips a little along the slots of its two strips, which turns its cell by a
// few degrees, and the turns add up along the linkage.
import ./cell { Shift }
import ./design { Notches, Play }
import ./motion { toward }

// These set how a linkage swings. Each rivet is a weight on a spring, tied to its two neighbors.
const stiffness = 5.0
const coupling = 26.0
const damping = 1.1

const notches_a_second = 30.0

// `seat` slides to the notch that was chosen, and `slip` is the share of the play that's taken up.
data Slide { seat: F64, slip: F64 = 0.0, speed: F64 = 0.0 }

pub type Sway { slides: List<Slide> }

pub fn Sway.new(notches: Notches) -> Sway {
  Sway { slides: notches.map(notch => Slide { seat: F64(notch) }) }
}

// Where each rivet is just now.
pub fn Sway.shifts(self, play: Play) -> List<Shift> {
  @slides.map(slide => (slide.seat + slide.slip * F64(play) / 10.0) / 100.0)
}

// A steady `load` of 1 is about enough to take up all of the play, clockwise.
pub fn Sway.advance(edit self, notches: Notches, load: F64, seconds: F64) {
  @slides.truncate(notches.size)
  for notch in notches[@slides.size..] { @slides.push(Slide { seat: F64(notch) }) }

  slips = @slides.map(slide => slide.slip)
  for index, notch in notches {
    // The first cell has the most leverage on it, so it moves first and a wave runs outward.
    leverage = 2.0 * (1.0 - F64(index) / F64(notches.size))
    push = stiffness * (load * leverage - slips[index]) + coupling * neighbors_pull(slips, index)
    edit slide = @slides[index]
    slide.seat = toward(slide.seat, F64(notch), notches_a_second * seconds)
    slide.rattle(push, seconds)
  }
}

fn neighbors_pull(slips: [F64], index: Int) -> F64 {
  (below, above) = (slips[max(index - 1, 0)], slips[min(index + 1, slips.size - 1)])
  below + above - 2.0 * slips[index]
}

fn Slide.rattle(edit self, push: F64, seconds: F64) {
  @speed += (push - damping * @speed) * seconds
  @slip += @speed * seconds

  // The rivet bounces off the end of its play.
  if @slip.abs() > 1.0 {
    @slip = @slip.sign()
    @speed *= -0.3
  }
}
