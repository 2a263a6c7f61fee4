const box = Camera { left: -100.0, right: 300.0, bottom: -100.0, top: 100.0 }
const wide = StageSize { width: 1000.0, height: 400.0 }
const tall = StageSize { width: 200.0, height: 600.0 }

test "a pixel is found in the street, on a wide stage and on a tall one" {
  expect Pixel { x: 100.0, y: 0.0, stage: wide }.place(box) == Point { x: -100.0, y: 100.0 }
  expect Pixel { x: 200.0, y: 500.0, stage: tall }.place(box) == Point { x: 300.0, y: 100.0 }
}

test "a stage shows more than the camera's box, and has no area inside too wide an inset" {
  expect Viewport { camera: box, stage: wide }.area()
    == Area { low: Point { x: -150.0, y: -100.0 }, high: Point { x: 350.0, y: 100.0 } }
  expect Viewport { camera: box, stage: tall }.area(inset: 10.0)
    == Area { low: Point { x: -80.0, y: -80.0 }, high: Point { x: 280.0, y: 1080.0 } }
  expect Viewport { camera: box, stage: tall }.area(inset: 100.0) is none
}
