// Helpers that find the pieces on the stage, and take the mouse to them. These need Chromium.
import test_tabs { BoundingBox, BrowserTab, css }
import ./drawing { Spot }

// Selectors for the rivets that can be dragged, and for the handles.
pub const leg_pins = ".pins:last-child"
pub const leash_pins = ".pins:not(:last-child)"
pub const left_handle = ".handle.left"
pub const right_handle = ".handle.right"

pub fn leg_rivet(number: Int) -> Text { "{leg_pins} .pin:nth-child({number}) .head" }
pub fn leash_rivet(number: Int) -> Text { "{leash_pins} .pin:nth-child({number}) .head" }

// These two have their middles in the middle of a handle's ring, and on a dog's body.
pub fn ring_of(handle: Str) -> Text { "{handle} .ring:not(.outline)" }
pub fn body_of(pup: Str) -> Text { ".dog.{pup} .surround" }

pub fn middle_of(box: BoundingBox) -> Spot {
  Spot { x: box.x + box.width / 2.0, y: box.y + box.height / 2.0 }
}

// The middle of an element, in pixels from the top left corner of the scene.
pub fn center_of(tab: BrowserTab, selector: Str) -> Spot {
  (middle, scene) = (middle_of(tab.bounding_box(css(selector))), tab.bounding_box(css(".scene")))
  Spot { x: middle.x - scene.x, y: middle.y - scene.y }
}

pub fn point_to(tab: BrowserTab, selector: Str) {
  spot = center_of(tab, selector)
  tab.point_at(css(".scene"), spot.x, spot.y)
}

pub fn point_away(tab: BrowserTab) { tab.hover(css("h1")) }

// Presses on an element and moves by this many pixels, without letting go.
pub fn pull(tab: BrowserTab, selector: Str, right: F64, down: F64 = 0.0) {
  start = center_of(tab, selector)
  tab.point_at(css(".scene"), start.x, start.y)
  tab.pointer_down()
  tab.point_at(css(".scene"), start.x + right, start.y + down)
}
