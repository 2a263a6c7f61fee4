// Which piece of the stage a pointer gets, where several are close together.
import json
import random
import test_tabs { BoundingBox, BrowserTab, css, wait }
import ./bench { picked_row, shifts }
import ./drawing { Spot, numbers_in, place_of, strips }
import ./gestures {
  body_of, center_of, leash_pins, leash_rivet, left_handle, leg_pins, leg_rivet, middle_of,
  point_away, point_to, pull, right_handle,
}
import ./outings { go_to_errand }
import ./rules/design { Design, Notch, Notches }
import ./visits { open_in_window, open_phone }

with test_tabs

fn open_with_dogs_staying() -> BrowserTab {
  tab = open_in_window(1366, 768)
  tab.click("Dogs tug")
  tab
}

fn shoot_up_and_settle(tab: BrowserTab) {
  tab.click("Shoot up")
  wait(20s)
}

// The cell that's picked by pointing at the middle of an element.
fn picked_at(tab: BrowserTab, selector: Str) -> Text {
  point_to(tab, selector)
  picked_row(tab)
}

test "in a coil of fourteen cells, each rivet picks its own cell, and is the one that's dragged" {
  set_time_limit(120s)
  tab = open_with_dogs_staying()
  tab.store(:local, "design", `{"legs":[5,5,5,5,5,5,5,5,5,5,5,5,5,5]}`)
  shoot_up_and_settle(tab)
  for number in 1..=14 { expect picked_at(tab, leg_rivet(number)) == "{number}" }
  pull(tab, leg_rivet(2), 15.0, down: 15.0)
  expect shifts(tab) == "+5% ".repeat(12) + "+8% +5%"
}

test "on errand 20's own answer, each rivet picks its own cell" {
  set_time_limit(120s)
  tab = open_with_dogs_staying()
  go_to_errand(tab, 20)
  for _ in 0..4 { tab.click("Hint") }
  tab.click("Shoot up")
  wait(2s)
  for number in 1..=9 { expect picked_at(tab, leg_rivet(number)) == "{number}" }
}

test "beside Snake legs, each of Bean's rivets picks its own cell, and a drag leaves the legs" {
  set_time_limit(120s)
  tab = open_with_dogs_staying()
  tab.click("Snake")
  tab.click("Bean")
  shoot_up_and_settle(tab)
  for number in 1..=8 { expect picked_at(tab, leash_rivet(number)) == "{number}" }
  pull(tab, leash_rivet(5), 21.0)
  tab.pointer_up()
  expect tab.is_visible("Rivets in Bean’s leash") and shifts(tab) == "0 0 0 0 −3% 0 0 +1%"
  tab.click("Legs")
  expect tab.texts(css(".shapes [aria-pressed=true]")) == ["Snake"]
}

// A rivet that can be dragged, as it's drawn. Places and sizes are in the scene's pixels.
data Rivet { owner: Text, number: Int, middle: Spot, reach: F64, head: F64 }

fn boxes_of(tab: BrowserTab, selector: Str) -> List<BoundingBox> {
  scene = tab.bounding_box(css(".scene"))
  boxes = tab.bounding_boxes(css(selector))
  boxes.map(box => BoundingBox { ..box, x: box.x - scene.x, y: box.y - scene.y })
}

// With room for the ink.
fn is_in(spot: Spot, box: BoundingBox) -> Bool {
  box.overlaps(BoundingBox { x: spot.x - 8.0, y: spot.y - 8.0, width: 16.0, height: 16.0 })
}

// A rivet can be caught from half of its cell's height away, up to 28 mm, and anywhere on its head.
fn rivets_of(tab: BrowserTab, owner: Str) -> List<Rivet> {
  (stage, view_box) = (tab.bounding_box(css("#stage")), numbers_in(tab, "#stage", "viewBox"))
  scale = min(stage.width / view_box[2], stage.height / view_box[3])
  lines = strips(tab, owner.lower_ascii())
  (length, gap) = (lines[0].length(), lines[0].from.distance_to(lines[lines.size / 2].from))
  group = if owner == "Legs" { leg_pins } else { leash_pins }
  head = numbers_in(tab, "{group} .pin:first-child .head", "r")[0] + 1.5
  reach = max(min((length * length - gap * gap).sqrt() / 2.0, 28.0), head)
  middles = boxes_of(tab, "{group} .head").map(middle_of)
  List.filled_by(middles.size, cell => Rivet {
    owner,
    number: cell + 1,
    middle: middles[cell],
    reach: reach * scale,
    head: head * scale,
  })
}

fn coil(edit rng: random.Rng) -> Notches {
  curl = rng.between(-6, 6)
  List.filled_by(rng.between(8, 14), _ => Notch(curl + rng.between(-1, 1)))
}

// Curled legs and leashes that have stopped moving, with this leash on the workbench.
fn open_tangle(leash: Str, edit rng: random.Rng) -> BrowserTab {
  tab = open_with_dogs_staying()
  design = Design { legs: coil(edit rng), frank: coil(edit rng), bean: coil(edit rng), play: 0 }
  tab.store(:local, "design", json.encode(design))
  tab.type("Squeeze the handles", "{[0, 10, 40, 100][rng.below(4)]}")
  tab.click(leash)
  wait(8s)
  tab
}

// The linkage that's on the workbench and its picked cell, as in "Bean 5".
fn on_bench(tab: BrowserTab) -> Text {
  "{tab.texts(css("[aria-selected=true]"))[0]} {picked_row(tab)}"
}

// Pointing picks a cell only of the linkage that's on the workbench. A press brings its own there.
fn expect_to_get(tab: BrowserTab, spot: Spot, rivet: Rivet, leash: Str, by_finger: Bool) {
  wanted = "{rivet.owner} {rivet.number}"
  if by_finger {
    tab.finger_down(css(".scene"), spot.x, spot.y)
  } else {
    tab.point_at(css(".scene"), spot.x, spot.y)
    expect on_bench(tab) == if rivet.owner == leash { wanted } else { "{leash} " }
    tab.pointer_down()
  }

  expect on_bench(tab) == wanted
  if by_finger { tab.finger_up() } else { tab.pointer_up() }
  tab.click(leash)
}

test "in any tangle, a mouse or a finger gets the nearest of the rivets that are within reach" {
  set_time_limit(120s)
  seed = each(0..4)
  var rng = random.new(seed), tries = List<(Int, Spot, Rivet)>()
  leash = if seed % 2 == 0 { "Bean" } else { "Frank" }
  tab = open_tangle(leash, edit rng)
  rivets = rivets_of(tab, leash) + rivets_of(tab, "Legs")
  others = boxes_of(tab, ".dangle, .handle .outline")
  for _ in 0..300 {
    near = rivets[rng.below(rivets.size)]
    (away, angle) = (near.reach * rng.float(), 6.3 * rng.float())
    spot = Spot {
      x: (near.middle.x + away * angle.cos()).round(),
      y: (near.middle.y + away * angle.sin()).round(),
    }

    // Spots that are within a pixel of another answer are left out.
    rivals = rivets
      .filter(it => spot.distance_to(it.middle) < it.reach + 1.0)
      .sorted_by(it => spot.distance_to(it.middle))
    if rivals.is_empty() { continue }
    (nearest, distance) = (rivals[0], spot.distance_to(rivals[0].middle))
    if distance > nearest.reach - 1.0 { continue }
    if rivals.get(1) is some(next) and distance > spot.distance_to(next.middle) - 1.0 { continue }
    if distance > nearest.head - 1.0 and others.any(box => is_in(spot, box)) { continue }
    tries.push((rivals.size, spot, nearest))
  }

  // The loneliest spots, and then the most crowded.
  tries.sort_by(it => it.0)
  for index, (_, spot, nearest) in tries[..3] + tries[tries.size - 9..] {
    expect_to_get(tab, spot, nearest, leash, index % 3 == 2)
  }
}

test "Bean can be led by his face from behind a cell, whose rivet can still be dragged by its head" {
  set_time_limit(120s)
  tab = open_with_dogs_staying()
  tab.store(:local, "design", `{"legs":[0,0,-2,0,0,2]}`)
  shoot_up_and_settle(tab)
  (face, hanging) = (".dog.bean circle.fur", place_of(tab, ".dog.bean"))
  expect picked_at(tab, face) == ""
  start = center_of(tab, face)
  pull(tab, face, -60.0)
  wait(1s)
  expect place_of(tab, ".dog.bean").x < hanging.x - 20.0
  expect center_of(tab, body_of("bean")).x.is_near(start.x - 60.0, 5.0)
  tab.pointer_up()
  expect tab.stored(:local, "design") == `{"legs":[0,0,-2,0,0,2]}`

  wait(20s)
  expect is_in(center_of(tab, leg_rivet(3)), boxes_of(tab, ".dog.bean .dangle")[0])
  pull(tab, leg_rivet(3), 21.0)
  expect shifts(tab) == "+2% 0 0 +1% 0 0"
}

// From back to front, with a selector for some shapes of each whose middles are surely on it.
const dogs_and_handles: List<(Text, Text)> = [
  (".dog.frank", ":is(circle, rect):not(.surround, .ring)"),
  (".dog.fifi", ":is(circle, rect):not(.surround, .ring)"),
  (".dog.bean", ":is(circle, rect):not(.surround, .ring)"),
  (right_handle, ".ring.outline"),
  (left_handle, ".ring.outline"),
]

// The spots where a piece can be seen, clear of those in front and of every rivet's head. The ones
// that are nearest to a rivet or to another piece come first.
fn spots_on(tab: BrowserTab, index: Int, rivets: [Rivet]) -> List<Spot> {
  (piece, solid) = dogs_and_handles[index]
  shapes = ":is(circle, ellipse, path, rect):not(.target, .surround)"
  in_front = dogs_and_handles[index + 1..].flat_map(other => boxes_of(tab, "{other.0} {shapes}"))
  rivals = rivets.map(it => it.middle)
    + boxes_of(tab, ":is(.dog, .handle):not({piece}) .ring").map(middle_of)
  boxes_of(tab, "{piece} {solid}")
    .map(middle_of)
    .filter(spot => rivets.all(it => spot.distance_to(it.middle) > it.head + 1.0))
    .filter(spot => not in_front.any(box => is_in(spot, box)))
    .sorted_by(spot => rivals.map(it => spot.distance_to(it)).min() else 0.0)
}

fn expect_to_take(tab: BrowserTab, spot: Spot, piece: Str, by_finger: Bool) {
  (saved, squeeze) = (tab.stored(:local, "design"), tab.value("Squeeze the handles"))
  inward = if piece == left_handle { 15.0 } else { -15.0 }
  if by_finger {
    tab.finger_down(css(".scene"), spot.x, spot.y)
    tab.finger_move(css(".scene"), spot.x + inward, spot.y)
  } else {
    tab.point_at(css(".scene"), spot.x, spot.y)
    expect picked_row(tab) == ""
    tab.pointer_down()
    tab.point_at(css(".scene"), spot.x + inward, spot.y)
  }

  wait(50ms)
  is_dog = piece.starts_with(".dog")
  expect picked_row(tab) == "" and tab.stored(:local, "design") == saved
  expect tab.count(css(".tugging")) == tab.count(css("{piece}.tugging"))
  expect tab.count(css(".tugging")) == if is_dog { 1 } else { 0 }
  expect (tab.value("Squeeze the handles") == squeeze) == is_dog
  if by_finger { tab.finger_up() } else { tab.pointer_up() }
  tab.type("Squeeze the handles", squeeze)
  point_away(tab)
  wait(500ms)
}

test "a press takes the dog or the handle that's drawn there, whatever else is near" {
  set_time_limit(120s)
  (seed, squeeze) = each((0, 0), (1, 5), (2, 30), (3, 80))
  var rng = random.new(seed), presses = 0
  tab = open_with_dogs_staying()

  // Short leashes keep the dogs close to his legs and to each other.
  [frank, fifi, bean] =
    List.filled_by(3, _ => List<Notch>.filled(rng.between(2, 7), 0)) else panic("there are three")
  legs = List.filled_by(rng.between(3, 7), _ => Notch(rng.between(-3, 1)))
  tab.store(:local, "design", json.encode(Design { legs, frank, fifi, bean, play: 0 }))
  tab.type("Squeeze the handles", "{squeeze}")
  wait(5s)
  for index, (piece, _) in dogs_and_handles {
    for by_finger in [false, true] {
      leash = ["Frank", "Fifi", "Bean"][index % 3]
      tab.click(leash)
      spots = spots_on(tab, index, rivets_of(tab, leash) + rivets_of(tab, "Legs"))
      spot = spots.first() else continue
      expect_to_take(tab, spot, piece, by_finger)
      presses += 1
    }
  }

  expect presses >= 6
}

test "a dog can be caught from just beside him, and the arrow keys then lead him" {
  set_time_limit(120s)
  tab = open_with_dogs_staying()
  wait(2s)
  harness = place_of(tab, ".dog.frank")
  tab.point_at(css("#stage"), harness.x + 10.0, -harness.y - 22.0)
  tab.pointer_down()
  tab.pointer_up()
  expect on_bench(tab) == "Frank "
  tab.press("up")
  wait(500ms)
  expect place_of(tab, ".dog.frank").y > harness.y + 20.0
  tab.focus("Shoot up")
  wait(1s)
  expect place_of(tab, ".dog.frank").y == harness.y
}

test "on a phone, a finger takes what a mouse points at, all around a rivet with a dog behind it" {
  set_time_limit(120s)
  tab = open_phone()
  tab.store(:local, "design", `{"legs":[0,0,-2,0,0,2],"play":0}`)
  tab.click("Dogs tug")
  tab.click("Shoot up")
  wait(10s)
  rivet = center_of(tab, leg_rivet(3))
  var taken = Set<Text>()
  down = each(-6.0, -3.0, 0.0, 3.0)
  for right in -5..=5 {
    (x, y) = ((rivet.x + 2.0 * F64(right)).round(), (rivet.y + down).round())
    tab.point_at(css(".scene"), x, y)
    pointed = if tab.count(css(".dog.bean:hover")) == 1 { "Bean " } else { on_bench(tab) }
    if pointed == "Legs " { continue }
    tab.point_at(css(".scene"), 5.0, 5.0)
    tab.finger_down(css(".scene"), x, y)
    expect on_bench(tab) == pointed
    tab.finger_up()
    tab.click("Legs")
    taken.add(pointed)
  }

  expect taken.size == 2
}
