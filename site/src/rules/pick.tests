test "a drag comes first, then the pointer, then the focus, whichever began last" {
  focus = Cue { way: :focus, part: :legs, cell: 6 }
  pointer = Cue { way: :pointer, part: :legs, cell: 3 }
  drag = Cue { way: :drag, part: :legs, cell: 0 }
  expect picked_cell([], :legs, 7) is none
  expect picked_cell([focus], :legs, 7) == 6
  expect picked_cell([focus, pointer], :legs, 7) == 3
  expect picked_cell([pointer, focus], :legs, 7) == 3
  expect picked_cell([focus, pointer, drag], :legs, 7) == 0
  expect picked_cell([drag, pointer, focus], :legs, 7) == 0
  expect picked_cell([pointer, Cue { ..pointer, cell: 1, pointer: 2 }], :legs, 7) == 1
}

test "a cue for another linkage, or for a cell that has gone, gives way to a weaker one" {
  focus = Cue { way: :focus, part: :leash(:frank), cell: 1 }
  drag = Cue { way: :drag, part: :leash(:frank), cell: 6 }
  expect picked_cell([focus, drag], :leash(:frank), 7) == 6
  expect picked_cell([focus, drag], :leash(:frank), 6) == 1
  expect picked_cell([focus, Cue { ..drag, part: :legs }], :leash(:frank), 7) == 1
  expect picked_cell([drag], :legs, 7) is none
}

test "a held rivet is the only one that's lit, and no row lights a rivet or puts one out" {
  row = Cue { way: :drag, part: :legs, cell: 1 }
  pointed = Cue { way: :pointer, part: :legs, cell: 2, is_on_stage: true }
  on_leash = Cue { ..pointed, part: :leash(:bean) }
  held = Cue { ..pointed, way: :drag, cell: 4 }
  expect lit_by([row]) == [] and lit_by([pointed, on_leash, row]) == [pointed, on_leash]
  expect lit_by([pointed, row, held]) == [held]
}
