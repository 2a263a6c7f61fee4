// What the tinkerer has built: where each rivet sits, and how loose they all are.
import json { Json }

pub const most_notches = 12
pub const fewest_cells = 2
pub const most_cells = 14
pub const most_play = 15

// A notch is a hundredth of a strip. A positive one turns its cell clockwise.
pub type Notch = Int where -most_notches <= it <= most_notches

// One notch for each cell, starting from the handles.
pub type Notches = List<Notch> where fewest_cells <= it.size <= most_cells

// How far a rivet can slip either way, in tenths of a notch.
pub type Play = Int where 0 <= it <= most_play

pub table Pup | title: Str {
  frank       | "Frank"
  fifi        | "Fifi"
  bean        | "Bean"
}

// One of the toy's four linkages.
pub type Part = legs | leash(Pup)

// Bean's leash is the short one, so he's the first to leave the ground.
pub data Design {
  legs: Notches = [0, 0, -1, 0, 0, 2],
  frank: Notches = [0, 0, 0, 0, 0, 0, 0, 0, 0, 0, 0, 0, 0, 1],
  fifi: Notches = [0, 0, 0, 0, 0, 0, 0, 0, 0, 0, 0, 0, -1],
  bean: Notches = [0, 0, 0, 0, 0, 0, 0, 1],
  play: Play = 3,
}

pub Design is Json

pub fn Design.notches(self, part: Part) -> edit Notches {
  match part {
    :legs => @legs
    :leash(:frank) => @frank
    :leash(:fifi) => @fifi
    :leash(:bean) => @bean
  }
}
