// How he meets the pavement, measured from the shapes that the page draws.
import json
import random
import test_tabs { BrowserTab, css, wait }
import ./drawing {
  Spot, expect_tied, numbers_in, place_of, shoe_height, strips, tilt_of, trace_path,
}
import ./ruler { FakeRuler, Ruler }
import ./rules/design { Design, Notch, Notches, Play }
import ./visits { open_slowly }

with test_tabs, Ruler = FakeRuler {}

// These are half of the stroke widths in figure.css and lattice.css.
const half_line = 1.0
const half_sleeve = 8.5
const half_shorts = 11.5
const half_strip = 6.0

// All that's within `radius` of the spot is painted.
data Dab { part: Text, spot: Spot, radius: F64 }

fn number(tab: BrowserTab, shape: Str, name: Str) -> F64 { numbers_in(tab, shape, name)[0] }

fn dabs_of(tab: BrowserTab, part: Str, shape: Str) -> List<Dab> {
  if tab.attribute(css(shape), "d") is some(path) {
    radius = if tab.count(css("{shape}.sleeve")) == 1 { half_sleeve } else { half_line }
    return trace_path(path).map(spot => Dab { part, spot, radius })
  }

  if tab.count(css("{shape}:is(rect)")) == 1 {
    [x, y, width, height, round] =
      ["x", "y", "width", "height", "rx"].map(name => number(tab, shape, name)) else panic("five")
    return [x + round, x + width - round].flat_map(
      across => [y + round, y + height - round].map(up => Dab {
        part,
        spot: Spot { x: across, y: up },
        radius: round + half_line,
      })
    )
  }

  // The ellipses are all small ones on his face, so a circle is near enough.
  radius = number(tab, shape, if tab.count(css("{shape}:is(circle)")) == 1 { "r" } else { "rx" })
  spot = Spot { x: number(tab, shape, "cx"), y: number(tab, shape, "cy") }
  [Dab { part, spot, radius: radius + half_line }]
}

// Every shape from his hip up, as it's drawn before his body is placed.
fn read_body(tab: BrowserTab) -> List<Dab> {
  var dabs = List<Dab>(), shapes = 0
  for group in ["#body", "#body > .hat"] {
    for position in 1..=tab.count(css("{group} > *")) {
      shape = "{group} > :nth-child({position})"
      class = tab.attribute(css(shape), "class") else ""
      part = if group != "#body" { "hat" } else if class == "cream" { "hand" } else { class }
      if class != "hat" { dabs += dabs_of(tab, part, shape) }
      shapes += 1
    }
  }

  expect shapes == tab.count(css("#body *"))
  dabs
}

// The part that each dab belongs to, and how far it is above the pavement.
fn heights_of(tab: BrowserTab, body: [Dab]) -> List<(Text, F64)> {
  (hip, tilt) = (place_of(tab, "#body"), tilt_of(tab))
  body.map(
    dab => (dab.part, hip.y + dab.spot.x * tilt.sin() + dab.spot.y * tilt.cos() - dab.radius)
  )
}

fn lowest_part(tab: BrowserTab, body: [Dab]) -> (Text, F64) {
  var parts = heights_of(tab, body)
  parts.push(("shoe", shoe_height(tab) - half_line))
  for line in strips(tab, "legs") {
    parts.push(("strip", min(line.from.y, line.to.y) - half_strip))
  }

  for pair in numbers_in(tab, ".shorts.outline", "d").chunks(2) {
    parts.push(("shorts", pair[1] - half_shorts))
  }

  parts.min_by(part => part.1) else panic("he has no parts")
}

// Opens the page on snug, straight legs of so many cells.
fn open_with_cells(count: Int) -> BrowserTab {
  tab = open_slowly()
  for _ in 6..count { tab.click("Add a cell") }
  for _ in count..6 { tab.click("Remove a cell") }
  tab.click("Straight")
  tab.type("Loosen every rivet", "0")
  tab
}

fn expect_resting_on(tab: BrowserTab, part: Str, shoes: F64) {
  (lowest, height) = lowest_part(tab, read_body(tab))
  expect height.abs() <= 3.0
  expect lowest == part and shoe_height(tab).is_near(shoes, 3.0)
}

test "on curled legs he lands on a hand, or on a corner of his hat" {
  (cells, part, shoes) = each((12, "hand", 336.0), (10, "hat", 288.0))
  tab = open_with_cells(cells)
  tab.click("Curl")
  tab.click("Shoot up")
  wait(2s)
  expect_resting_on(tab, part, shoes)
  expect tab.texts(css(".stunts .done .title")).has("Heels up")
  for pup in ["frank", "fifi", "bean"] {
    expect_tied(tab, pup)
    expect place_of(tab, ".dog.{pup}").y >= 56.0
  }
}

test "four cells at 5% bring his hat down, whichever way they curl" {
  tab = open_with_cells(4)
  for cell in 1..=4 { tab.type("Rivet {cell}", "5") }
  tab.click("Shoot up")
  wait(2s)
  expect_resting_on(tab, "hat", 23.0)
  tab.click("Mirror")
  wait(2s)
  expect_resting_on(tab, "hat", 20.0)
}

test "folded flat on three cells, he makes a whole bow with his shoes on the pavement" {
  tab = open_with_cells(3)
  tab.click("Fold flat")
  wait(1s)
  body = read_body(tab)
  tab.click("Bow")
  var deepest = 0.0
  for _ in 0..50 {
    wait(50ms)
    expect shoe_height(tab) == 0.0 and lowest_part(tab, body).1 >= -3.0
    deepest = min(deepest, tilt_of(tab))
  }

  // There's room for the whole bow of 1.2 radians.
  expect deepest.is_near(-1.2, 0.001) and tab.count(css(".stunts .done")) == 0
}

// Legs that curl one way, more or less evenly, since those are the ones that bring him down.
fn curled_legs(edit rng: random.Rng) -> Notches {
  (curl, unevenness) = (rng.between(-8, 8), rng.below(5))
  List.filled_by(rng.between(2, 14), _ => Notch(curl + rng.between(-unevenness, unevenness)))
}

test "in every frame he's on the pavement, whatever his legs and however he's handled" {
  set_time_limit(120s)
  tab = open_slowly(frame_rate: 10)
  body = read_body(tab)
  var rng = random.new(each(0..8))
  for _ in 0..6 {
    design = Design { legs: curled_legs(edit rng), play: Play(rng.below(16)) }
    tab.store(:local, "design", json.encode(design))
    tab.type("Squeeze the handles", "{rng.below(101)}")
    if rng.chance(0.5) { tab.click("Bow") }
    for _ in 0..10 {
      wait(100ms)
      expect lowest_part(tab, body).1.abs() <= 3.0
    }
  }
}

test "a bow never raises his shoes, and goes on until it's complete or his body touches" {
  set_time_limit(120s)
  tab = open_slowly()
  body = read_body(tab)
  var rng = random.new(each(0..16))
  tab.store(:local, "design", json.encode(Design { legs: curled_legs(edit rng), play: 0 }))
  tab.type("Squeeze the handles", "{rng.below(101)}")
  wait(1s)
  upright = tilt_of(tab)
  tab.click("Bow")
  for _ in 0..12 {
    before = shoe_height(tab)
    wait(50ms)
    expect shoe_height(tab) <= before + 1.0 and lowest_part(tab, body).1.abs() <= 3.0
  }

  expect (upright - tilt_of(tab)).is_near(1.2, 0.001)
    or heights_of(tab, body).any(part => part.1 <= 3.0)
}
