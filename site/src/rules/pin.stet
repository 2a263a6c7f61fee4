// A center rivet, as something to point at and drag.
import ./design { Part }
import ./linkage { Linkage }
import ./point { Point }

must not panic

// The ink around a head is centered on its edge.
pub const half_ink = 1.5

// `across` is the direction from the cell's left foot to its right one. `head` is the radius of
// what's drawn, with its ink, and a pointer can catch the pin from as far away as `reach`.
pub data Pin { part: Part, cell: Size, place: Point, across: Point, head: F64, reach: F64 }

pub fn pins_of(part: Part, linkage: Linkage) -> List<Pin> {
  claim result.size == linkage.cells.size
  claim every cell, pin in result {
    pin.part == part
      and pin.cell == cell
      and identical(pin.place, linkage.cells[cell].from_left.middle)
  }

  // Pins shrink as their linkage folds, so that they don't cover each other.
  gap = linkage.opening.gap
  room = min((1.0 - gap * gap).sqrt() * linkage.strip_length / 2.0, 28.0)
  head = min(room, linkage.strip_length * 0.07) + half_ink
  List.filled_by(linkage.cells.size, cell => {
    cross = linkage.cells[cell]
    across = (cross.from_right.foot - cross.from_left.foot).direction()
    Pin { part, cell, place: cross.from_left.middle, across, head, reach: max(room.round(), head) }
  })
}

// Which of the pins, in order from back to front, a pointer at this spot gets. `slack` adds to
// every pin's reach.
pub fn pin_at(pins: [Pin], spot: Point, slack: F64 = 0.0) -> Size? {
  claim (result is none) == every pin in pins { not pin.reaches(spot, slack) }
  claim if result is some(index) { index < pins.size and is_nearest(pins, index, spot, slack) }

  // A pointer that's right on a pin's middle never gets a pin that's somewhere else.
  claim every pin in pins {
    if pin.reaches(spot, slack) and spot.distance_to(pin.place) == 0.0 {
      result is some(index) and spot.distance_to(pins[index].place) <= 0.0
    }
  }

  var best: Size? = none
  for index, pin in pins {
    invariant (best is none) == every seen in pins[..index] { not seen.reaches(spot, slack) }
    invariant if best is some(held) {
      held < index and is_nearest(pins[..index], held, spot, slack)
    }

    if not pin.reaches(spot, slack) { continue }
    if best is some(rival) and spot.distance_to(pins[rival].place) < spot.distance_to(pin.place) {
      continue
    }

    best = index
  }

  best
}

fn Pin.reaches(self, spot: Point, slack: F64) -> Bool { spot.distance_to(@place) <= @reach + slack }

// Whether this pin reaches the spot, and each other that does is further away, or as far and
// behind.
spec fn is_nearest(pins: [Pin], chosen: Size, spot: Point, slack: F64) -> Bool {
  require chosen < pins.size

  least = spot.distance_to(pins[chosen].place)
  pins[chosen].reaches(spot, slack) and every index, pin in pins {
    if pin.reaches(spot, slack) {
      least < spot.distance_to(pin.place)
        or (least == spot.distance_to(pin.place) and index <= chosen)
    }
  }
}
