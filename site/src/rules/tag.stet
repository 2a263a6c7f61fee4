// Where to put the tag that has a picked cell's number.
import ./camera { Camera }
import ./cross { Cross }
import ./errands { stinging_distance }
import ./point { Point }
import ./strip { Strip }

must not panic

// These are in pixels, so that the number can be read however far away the camera is. A tag needs
// `spare_room` to move to a spot but not to stay there, so a wriggling dog doesn't make it flicker.
pub const tag_radius = 14.0
const spare_room = 5.0

// The spots are on alternate sides of the cell, and each pair is further out than the last.
const spot_count = 12

// `string` is where it's tied to the cell, and `scale` is how many millimeters there are to a
// pixel.
pub data Tag { spot: Int, place: Point, string: Point, scale: F64 }

// The nearest spot that's clear of the cell, the highlights and the targets, which are an errand's
// balls and nests. There's none if a stage of this many pixels has no room for a tag.
pub fn tag_for(
  cross: Cross,
  highlights: [Cross],
  camera: Camera,
  width: F64,
  height: F64,
  targets: [Point] = [],
  last_spot: Int? = none,
) -> Tag? {
  inset = tag_radius + 2.0
  if not (width > 2.0 * inset and height > 2.0 * inset) { return none }
  low = camera.point_at(inset, height - inset, width, height)
  high = camera.point_at(width - inset, inset, width, height)
  scale = (high.x - low.x) / (width - 2.0 * inset)

  left = cross.from_left.foot.halfway_to(cross.from_right.head)
  right = cross.from_right.foot.halfway_to(cross.from_left.head)
  tags = List.filled_by(spot_count, spot => {
    (near, far) = if spot % 2 == 0 { (right, left) } else { (left, right) }
    pixels = tag_radius * F64(1 + spot / 2) + 2.0 * spare_room
    place = near + (near - far).direction() * (pixels * scale + half_width(cross.from_left))
    on_stage = Point { x: max(low.x, min(place.x, high.x)), y: max(low.y, min(place.y, high.y)) }
    Tag { spot, place: on_stage, string: near, scale }
  })

  strips = ([cross] + highlights).flat_map(cell => [cell.from_left, cell.from_right])
  clear = tags.first_where(tag => {
    room = tag_radius + (if tag.spot == last_spot { 0.0 } else { spare_room })
    strips.all(strip => distance_to(strip, tag.place) > room * scale)
      and targets.all(target => target.distance_to(tag.place) > room * scale + stinging_distance)
  })

  clear else tags[0]
}

fn half_width(strip: Strip) -> F64 { 0.06 * strip.run().length() }

// From the edge of the strip as it's drawn.
fn distance_to(strip: Strip, point: Point) -> F64 {
  share = (point - strip.foot).dot(strip.run()) / strip.run().dot(strip.run())
  point.distance_to(strip.foot + strip.run() * max(0.0, min(share, 1.0))) - half_width(strip)
}
