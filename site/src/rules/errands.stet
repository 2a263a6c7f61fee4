// The puzzles. Each asks for legs that take his front hand past some balls, and clear of any nests.
import ./design { Notches }
import ./point { Point }

must not panic

// How near the middle of his hand has to pass to the center of each, in millimeters.
pub const fetching_distance = 30.0
pub const stinging_distance = 50.0

type Balls = List<Point> where 1 <= it.size <= 3
type Nests = List<Point> where it.size <= 2

// The known answer has a notch for each cell, so it also says how many there are.
pub data Errand { key number: Int, answer: Notches, balls: Balls, nests: Nests = [] }

pub const errands: List<Errand> = [
  Errand { number: 1, answer: [0, -6, 0, 0, 0, 0], balls: [at(-250, 630)] },
  Errand {
    number: 2,
    answer: [0, 0, 0, 0, 0, 0, 0, 0, 0, 0, 10, 0, 0, 0],
    balls: [at(75, 330), at(360, 1180)],
    nests: [at(240, 950)],
  },
]

// Right and up from the pavement between his shoes.
fn at(x: Int, y: Int) -> Point { Point { x: F64(x), y: F64(y) } }

pub fn count_off_center(legs: Notches) -> Size { legs.count(notch => notch != 0) }

pub fn Errand.cells(self) -> Size { @answer.size }
pub fn Errand.par(self) -> Size { count_off_center(@answer) }
pub fn Errand.earns_star(self, off_center: Int) -> Bool { off_center <= @par() }

// The corners of a box about each ball and nest, for the camera to keep in view.
pub fn Errand.outline(self) -> List<Point> {
  corner = Point { x: stinging_distance, y: stinging_distance }
  (@balls + @nests).flat_map(place => [place - corner, place + corner])
}
