test "the camera pulls back within a second to take in a point, and closes in afterward" {
  var camera = Camera.around([])
  for _ in 0..60 { camera.follow([Point { x: -900.0, y: 1400.0 }], 1.0 / 60.0) }
  expect camera.left < -980.0 and camera.top > 1480.0 and camera.right == 500.0

  for _ in 0..600 { camera.follow([], 1.0 / 60.0) }
  expect camera == closest
}

test "a pixel is found in the street, on a wide stage and on a tall one" {
  camera = Camera { left: -100.0, right: 300.0, bottom: -100.0, top: 100.0 }
  expect camera.point_at(100.0, 0.0, 1000.0, 400.0) == Point { x: -100.0, y: 100.0 }
  expect camera.point_at(200.0, 500.0, 200.0, 600.0) == Point { x: 300.0, y: 100.0 }
}
