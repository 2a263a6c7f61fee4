test "a shape fits itself to the number of cells" {
  expect Shape.crook.applied_to([1, 2, 3, 4]) == [0, 0, 6, 6]
  expect Shape.overreach.applied_to([1, 2]) == [9, -3]
  expect Shape.snake.applied_to([0, 0, 0, 0, 0, 0, 0]) == [5, 0, -5, -5, 0, 5, 5]
}

test "mirroring moves each rivet to the other side, and keeps their order" {
  expect mirrored([12, 0, -3]) == [-12, 0, 3]
}
