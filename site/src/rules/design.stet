// What the tinkerer has built: where each rivet sits, and how loose they all are.

pub const most_notches = 12
pub const fewest_cells = 2
pub const most_cells = 14
pub const most_play = 15

// A notch is a hundredth of a strip. A positive one turns its cell clockwise.
pub type Notch = Int where -most_notches <= it <= most_notches

// One notch for each cell, starting from the handles.
pub type Notches = List<Notch> where fewest_cells <= it.size <= most_cells

// How far a rivet can slip either way, in tenths of a notch.
pub type Play = Int where 0 <= it <= most_play

pub data Design { legs: Notches = [0, 0, -1, 0, 0, 2], play: Play = 3 }
