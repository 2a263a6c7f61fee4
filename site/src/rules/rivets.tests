test "a linkage has a rivet in each cell, and two between one cell and the next" {
  expect [1, 2, 6].map(count => rivets(count).size) == [1, 4, 16]
}

test "the rivets of two centered cells make a diamond" {
  places = rivet_places(Linkage([0.0, 0.0], 1.0, 100.0))
  expect places.map(place => (place.x.round(), place.y.round()))
    == [(0.0, 47.0), (-16.0, 95.0), (16.0, 95.0), (0.0, 142.0)]
}
