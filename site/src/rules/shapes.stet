// Ready-made ways to set a linkage's rivets. Each suits any number of cells.
import ./design { Notch, Notches }

must not panic

pub table Shape | title: Str {
  straight      | "Straight"
  crook         | "Crook"
  snake         | "Snake"
  overreach     | "Overreach"
  curl          | "Curl"
}

const slither: [Notch; 6] = [5, 0, -5, -5, 0, 5]

pub fn Shape.applied_to(self, notches: Notches) -> Notches {
  claim result.size == notches.size

  List.filled_by(notches.size, cell => @notch_for(cell, notches.size - 1))
}

fn Shape.notch_for(self, cell: Size, last: Size) -> Notch {
  match self {
    :straight => 0
    :crook => if cell >= last - 1 { 6 } else { 0 }
    :snake => slither[cell % slither.size]
    :overreach => if cell == 0 { 9 } else if cell == last { -3 } else { 0 }
    :curl => 3
  }
}

pub fn mirrored(notches: Notches) -> Notches { notches.map(notch => Notch(-notch)) }
