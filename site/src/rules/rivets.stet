// Which strips each rivet joins. The page draws its rivets from this list.
import ./linkage { Linkage }
import ./point { Point }

must not panic

type Side = from_left | from_right
type Spot = foot | middle | head

// A cell and a side name one strip, and a spot names one of its three holes.
data Hole { cell: Size, side: Side, spot: Spot }
data Rivet { front: Hole, back: Hole }

// The ends that take a shoe, a cord or a trouser leg, and no rivet.
fn Hole.is_free_end(self, cell_count: Size) -> Bool {
  (@spot == :foot and @cell == 0) or (@spot == :head and @cell == cell_count - 1)
}

fn Rivet.fills(self, hole: Hole) -> Bool { @front == hole or @back == hole }

// A cell's two slots lie over each other, and each foot lies over a head of the cell below.
spec fn meet(hole: Hole, other: Hole) -> Bool {
  match (hole.spot, other.spot) {
    (:middle, :middle) => hole.cell == other.cell
    (:foot, :head) => hole.cell == other.cell + 1
    (:head, :foot) => other.cell == hole.cell + 1
    else => false
  }
}

fn rivets(cell_count: Size) -> List<Rivet> {
  // Every rivet joins two strips of this linkage, and they're different strips.
  claim every rivet in result {
    rivet.front.cell < cell_count
      and rivet.back.cell < cell_count
      and rivet.front.side != rivet.back.side
  }

  claim every rivet in result { meet(rivet.front, rivet.back) }

  // No hole has two rivets, which would join a third strip, and only the four free ends have none.
  claim every hole: Hole {
    result.count(rivet => rivet.fills(hole))
      == (if hole.cell < cell_count and not hole.is_free_end(cell_count) { 1 } else { 0 })
  }

  var found = List<Rivet>()
  for cell in 0..cell_count {
    invariant every hole: Hole {
      found.count(rivet => rivet.fills(hole))
        == (if hole.cell < cell and not hole.is_free_end(cell) { 1 } else { 0 })
    }

    if cell > 0 {
      found.push(Rivet {
        front: Hole { cell, side: :from_left, spot: :foot },
        back: Hole { cell: cell - 1, side: :from_right, spot: :head },
      })

      found.push(Rivet {
        front: Hole { cell: cell - 1, side: :from_left, spot: :head },
        back: Hole { cell, side: :from_right, spot: :foot },
      })
    }

    found.push(Rivet {
      front: Hole { cell, side: :from_left, spot: :middle },
      back: Hole { cell, side: :from_right, spot: :middle },
    })
  }

  found
}

fn place_of(hole: Hole, linkage: Linkage) -> Point {
  require hole.cell < linkage.cells.size

  cell = linkage.cells[hole.cell]
  strip = if hole.side == :from_left { cell.from_left } else { cell.from_right }
  match hole.spot {
    :foot => strip.foot
    :middle => strip.middle
    :head => strip.head
  }
}

pub fn rivet_places(linkage: Linkage) -> List<Point> {
  // Each rivet is at both of its holes.
  claim identical(result, rivets(linkage.cells.size).map(rivet => place_of(rivet.front, linkage)))
  claim every index, rivet in rivets(linkage.cells.size) {
    identical(result[index], place_of(rivet.back, linkage))
  }

  rivets(linkage.cells.size).map(rivet => place_of(rivet.front, linkage))
}
