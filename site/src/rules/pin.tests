fn pin_on_line(x: F64, reach: F64) -> Pin {
  Pin { part: :legs, cell: 0, place: Point { x }, across: Point { x: 1.0 }, head: 4.0, reach }
}

test "a pointer gets the nearest pin that reaches it, and on a tie the one in front" {
  pins = [pin_on_line(0.0, 28.0), pin_on_line(20.0, 28.0), pin_on_line(-20.0, 5.0)]
  expect [9.0, 10.0, 48.0].map(x => pin_at(pins, Point { x })) == [some(0), some(1), some(1)]
  expect [-14.0, -15.0, -27.0].map(x => pin_at(pins, Point { x })) == [some(0), some(2), some(0)]
  expect pin_at(pins, Point { x: 49.0 }) is none
    and pin_at(pins, Point { x: 49.0 }, slack: 1.0) == 1
  expect pin_at([], Point {}) is none
}

test "a leg's pin reaches 28 mm when he's tall, and just to the edge of its head when he's flat" {
  tall = pins_of(:legs, Linkage([0.0, 0.0], 1.0, 100.0))[1]
  flat = pins_of(:legs, Linkage([0.0, 0.0], 0.0, 100.0))[1]
  expect tall.reach == 28.0 and tall.head.is_near(8.5, 1e-9)
  expect flat.reach == flat.head and flat.head.is_near(6.5, 0.01)
}
