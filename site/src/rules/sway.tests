import ./linkage { Linkage }

fn Sway.run(edit self, notches: Notches, load: F64, seconds: Int) {
  for _ in 0..seconds * 60 { @advance(notches, load, 1.0 / 60.0) }
}

test "no rivet slips further than its play, however it's shaken" (
  notches: Notches,
  play: Play,
  loads: List<i8>,
) {
  var sway = Sway(notches)
  for load in loads {
    sway.advance(notches, F64(load), 0.05)
    for index, shift in sway.shifts(play) {
      expect (shift * 100.0 - F64(notches[index])).abs() <= F64(play) / 10.0 + 1e-9
    }
  }
}

test "slips of a millimeter add up to a sway of more than 20 cm" {
  notches: Notches = [0, 0, 0, 0, 0, 0, 0, 0]
  var sway = Sway(notches)
  sway.run(notches, 2.0, 5)
  expect Linkage(sway.shifts(10), 1.0, 100.0).heads().center().x > 200.0
  expect Linkage(sway.shifts(0), 1.0, 100.0).heads().center().x.abs() < 1e-6
}

test "a sway swings past the middle, and then dies down" {
  notches: Notches = [0, 0, 0]
  var sway = Sway(notches)
  sway.run(notches, 0.8, 5)
  sway.run(notches, 0.0, 1)
  expect sway.shifts(10).all(shift => shift < -0.001)
  sway.run(notches, 0.0, 15)
  expect sway.shifts(10).all(shift => shift.abs() < 1e-5)
}

test "rivets slide to any new design within a second" (before: Notches, after: Notches) {
  var sway = Sway(before)
  sway.run(after, 0.0, 1)
  expect sway.shifts(15) == after.map(notch => F64(notch) / 100.0)
}
