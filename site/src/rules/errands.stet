// The puzzles. Each asks for legs that take his front hand past some balls, and clear of any nests.
import ./design { Notches }
import ./point { Point }

must not panic

// How near the middle of his hand has to pass to the center of each, in millimeters.
pub const fetching_distance = 30.0
pub const stinging_distance = 50.0

type Balls = List<Point> where 1 <= it.size <= 3
type Nests = List<Point> where it.size <= 2

// The known answer has a notch for each cell, so it also says how many there are.
pub data Errand { key number: Int, answer: Notches, balls: Balls, nests: Nests = [] }

// Legs and bests are saved by an errand's number, so one that's changed needs a new number.
pub const errands: List<Errand> = [
  Errand { number: 1, answer: [0, -6, 0, 0, 0, 0], balls: [at(-250, 630)] },
  Errand {
    number: 2,
    answer: [0, 0, 0, 0, 0, 0, 0, 0, 0, 0, 10, 0, 0, 0],
    balls: [at(75, 330), at(360, 1180)],
    nests: [at(240, 950)],
  },
  Errand { number: 3, answer: [11, 0, 0, 0, 0], balls: [at(480, 280)] },
  Errand { number: 4, answer: [0, -11, 0, 0, 0, 0, 0, 0], balls: [at(-90, 580), at(-620, 520)] },
  Errand {
    number: 5,
    answer: [0, 0, 0, 0, 0, 0, 0, 9, 0, 0],
    balls: [at(320, 860)],
    nests: [at(230, 770)],
  },
  Errand {
    number: 6,
    answer: [0, 0, 0, 0, 0, 0, 0, 0, -10, 0, 0, 0],
    balls: [at(20, 630), at(-350, 1090)],
    nests: [at(-180, 1020)],
  },
  Errand { number: 7, answer: [0, 0, -10, -10, 0], balls: [at(-350, 250)] },
  Errand {
    number: 8,
    answer: [0, 0, -8, 0, 0, 0, 0, 10, 0],
    balls: [at(10, 630), at(-230, 800)],
    nests: [at(-120, 750)],
  },
  Errand {
    number: 9,
    answer: [0, 9, 0, 0, 7, 0, 0],
    balls: [at(460, 450), at(560, 200)],
    nests: [at(340, 440)],
  },
  Errand {
    number: 10,
    answer: [4, 0, 0, 10, 0, 0, 0, 0, 0, 0, 0],
    balls: [at(230, 600), at(920, 330)],
    nests: [at(580, 690), at(960, 450)],
  },
  Errand {
    number: 11,
    answer: [0, 0, -11, -11, 0, 0],
    balls: [at(-50, 410), at(-420, 200)],
    nests: [at(-120, 530)],
  },
  Errand {
    number: 12,
    answer: [4, 0, 0, 0, 0, 0, 0, 0, 0, 0, 0, 0, -4],
    balls: [at(150, 860), at(290, 1150), at(590, 1230)],
    nests: [at(430, 1170)],
  },
  Errand {
    number: 13,
    answer: [-8, 0, 0, 0, 0, 0, 0, 0, 0, 0, 11, 0, 0, 0],
    balls: [at(10, 730), at(-240, 1170), at(-470, 1100)],
    nests: [at(-170, 1030), at(-370, 1230)],
  },
  Errand {
    number: 14,
    answer: [0, 0, 0, 7, 9, 0, 0, 0, 0, 0],
    balls: [at(140, 420), at(500, 660), at(670, 260)],
    nests: [at(390, 620), at(720, 470)],
  },
  Errand {
    number: 15,
    answer: [0, 0, 0, -11, -11, 0, 0, 0],
    balls: [at(-10, 390), at(-120, 550), at(-480, 190)],
    nests: [at(-290, 540)],
  },
  Errand {
    number: 16,
    answer: [0, 7, 9, 10, 0, 0, 0],
    balls: [at(160, 310), at(500, 100), at(270, 80)],
    nests: [at(290, 320)],
  },
  Errand {
    number: 17,
    answer: [10, 0, -11, 0, -10, 0, 0, 0, 0],
    balls: [at(10, 580), at(-140, 790), at(-300, 650)],
    nests: [at(-90, 660), at(-260, 820)],
  },
  Errand {
    number: 18,
    answer: [0, 0, 0, 0, -11, 0, -11, 0, -11, 0, 0],
    balls: [at(-170, 630), at(-580, 530), at(-380, 100)],
    nests: [at(-570, 170), at(-470, 740)],
  },
  Errand {
    number: 19,
    answer: [10, 0, 0, 0, 0, 0, 0, -10, -12, 0],
    balls: [at(120, 660), at(210, 840), at(340, 690)],
    nests: [at(330, 860), at(160, 550)],
  },
  Errand {
    number: 20,
    answer: [0, 0, 0, 10, 12, 11, 9, 0, 0],
    balls: [at(260, 370), at(420, 250), at(-140, 140)],
    nests: [at(370, 430), at(430, 100)],
  },
]

// Right and up from the pavement between his shoes.
fn at(x: Int, y: Int) -> Point { Point { x: F64(x), y: F64(y) } }

pub fn count_off_center(legs: Notches) -> Size { legs.count(notch => notch != 0) }

pub fn Errand.cells(self) -> Size { @answer.size }
pub fn Errand.par(self) -> Size { count_off_center(@answer) }
pub fn Errand.earns_star(self, off_center: Int) -> Bool { off_center <= @par() }

// The corners of a box about each ball and nest, for the camera to keep in view.
pub fn Errand.outline(self) -> List<Point> {
  corner = Point { x: stinging_distance, y: stinging_distance }
  (@balls + @nests).flat_map(place => [place - corner, place + corner])
}
