import ./camera { Camera }
import ./design { Design, Pup }
import ./opening { Percent, squeeze_at }
import ./toy { Controls, Toy }
import ./viewport { Pixel, StageSize }

// A flat cell that's 100 mm wide, with its rivet here.
fn flat_cell(x: F64, y: F64) -> Cross {
  middle = Point { x, y }
  (one, other) = (Point { x: 50.0, y: 5.0 }, Point { x: -50.0, y: 5.0 })
  Cross {
    from_left: Strip { foot: middle - one, middle, head: middle + one },
    from_right: Strip { foot: middle - other, middle, head: middle + other },
  }
}

// There are two millimeters to a pixel, so a tag is first put 50 + 6 + 48 mm from the rivet.
fn tag_x(cell_x: F64, highlights: [Cross] = [], last_spot: Int? = none) -> F64? {
  camera = Camera { left: -400.0, right: 400.0, bottom: 0.0, top: 600.0 }
  viewport = Viewport { camera, stage: StageSize { width: 400.0, height: 300.0 } }
  tag = try tag_for(flat_cell(cell_x, 200.0), highlights, viewport, last_spot: last_spot)
  tag.place.x.round()
}

test "a tag is on the right, unless a highlight or the stage's edge is in the way" {
  expect tag_x(0.0) == 104.0 and tag_x(0.0, highlights: [flat_cell(0.0, 210.0)]) == 104.0
  expect tag_x(0.0, highlights: [flat_cell(120.0, 200.0)]) == -104.0
  expect tag_x(330.0) == 226.0
}

test "a tag stays where it is when a highlight only comes near" {
  near = [flat_cell(193.0, 200.0)]
  expect tag_x(0.0, highlights: near, last_spot: 0) == 104.0
  expect tag_x(0.0, highlights: near, last_spot: 1) == -104.0
}

test "a stage with no size has no tag" {
  viewport = Viewport { camera: Camera.around([]), stage: StageSize {} }
  expect tag_for(flat_cell(0.0, 0.0), [], viewport) is none
}

test "on a phone, any cell's tag is near it, on the stage and off the highlights" (
  design: Design,
  percent: Percent,
) {
  var toy = Toy(design)
  for _ in 0..20 {
    toy.advance(design, Controls { handles: squeeze_at(percent) }, 0.05)
  }

  linkages = [toy.walker.legs] + toy.dogs.map(dog => dog.leash)
  highlights = linkages.map(linkage => linkage.tightest_cell())
  stage = StageSize { width: 360.0, height: 300.0 }
  viewport = Viewport { camera: toy.camera, stage }
  low = Pixel { x: 0.0, y: 300.0, stage }.place(toy.camera)
  high = Pixel { x: 360.0, y: 0.0, stage }.place(toy.camera)
  for cross in linkages.flat_map(linkage => linkage.cells) {
    tag = tag_for(cross, highlights, viewport) else panic("there's no tag")
    radius = 14.0 * (high.x - low.x) / 360.0
    expect low.x + radius < tag.place.x < high.x - radius
    expect low.y + radius < tag.place.y < high.y - radius
    expect tag.place.distance_to(cross.from_left.middle) < 70.0 + 7.0 * radius
    for cell in [cross] + highlights {
      holes = [cell.from_left, cell.from_right].flat_map(it => [it.foot, it.middle, it.head])
      expect holes.all(hole => hole.distance_to(tag.place) > radius)
    }
  }
}
