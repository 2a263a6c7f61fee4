// Where to put the tag that has a picked cell's number.
import ./cross { Cross }
import ./errands { stinging_distance }
import ./point { Point }
import ./strip { Strip }
import ./viewport { Viewport }

must not panic

// These are in pixels, so that the number can be read however far away the camera is. A tag needs
// `spare_room` to move to a spot but not to stay there, so a wriggling dog doesn't make it flicker.
pub const tag_radius = 14.0
const spare_room = 5.0

// The spots are on alternate sides of the cell, and each pair is further out than the last.
const spot_count = 12

// `string` is where it's tied to the cell, and `scale` is how many millimeters there are to a
// pixel.
pub data Tag { spot: Int, place: Point, string: Point, scale: F64 }

// The nearest spot that's clear of the cell, the highlights and the targets, which are an errand's
// balls and nests. There's none if the stage has no room for a tag.
pub fn tag_for(
  cross: Cross,
  highlights: [Cross],
  viewport: Viewport,
  targets: [Point] = [],
  last_spot: Int? = none,
) -> Tag? {
  on_stage = try viewport.area(inset: tag_radius + 2.0)
  scale = viewport.scale()

  left = cross.from_left.foot.halfway_to(cross.from_right.head)
  right = cross.from_right.foot.halfway_to(cross.from_left.head)
  tags = List.filled_by(spot_count, spot => {
    (near, far) = if spot % 2 == 0 { (right, left) } else { (left, right) }
    pixels = tag_radius * F64(1 + spot / 2) + 2.0 * spare_room
    place = near + (near - far).direction() * (pixels * scale + half_width(cross.from_left))
    Tag { spot, place: on_stage.nearest_to(place), string: near, scale }
  })

  strips = ([cross] + highlights).flat_map(cell => [cell.from_left, cell.from_right])
  clear = tags.first_where(tag => {
    room = tag_radius + (if tag.spot == last_spot { 0.0 } else { spare_room })
    strips.all(strip => distance_to(strip, tag.place) > room * scale)
      and targets.all(target => target.distance_to(tag.place) > room * scale + stinging_distance)
  })

  clear else tags[0]
}

fn half_width(strip: Strip) -> F64 { 0.06 * strip.run().length() }

// From the edge of the strip as it's drawn.
fn distance_to(strip: Strip, point: Point) -> F64 {
  share = (point - strip.foot).dot(strip.run()) / strip.run().dot(strip.run())
  point.distance_to(strip.foot + strip.run() * max(0.0, min(share, 1.0))) - half_width(strip)
}
