test "the camera pulls back within a second to take in a point, and closes in afterward" {
  var camera = Camera.around([])
  for _ in 0..60 { camera.follow([Point { x: -900.0, y: 1400.0 }], 1.0 / 60.0) }
  expect camera.left < -980.0 and camera.top > 1480.0 and camera.right == 500.0

  for _ in 0..600 { camera.follow([], 1.0 / 60.0) }
  expect camera == closest
}
