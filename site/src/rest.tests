// How the toy comes to rest when Dogs tug is off, measured from what the page draws.
import test_tabs { BrowserTab, css, wait }
import ./drawing { Spot, head_of, numbers_in, place_of, shoe_height, strips, tilt_of }
import ./ruler { FakeRuler, Ruler }
import ./visits { open_slowly }

with test_tabs, Ruler = FakeRuler {}

// His head, each dog's harness, and each linkage's strips and highlight.
fn spots_of(tab: BrowserTab) -> List<Spot> {
  linkages = ["legs", "frank", "fifi", "bean"].flat_map(
    id => strips(tab, id).flat_map(line => [line.from, line.to]) + [place_of(tab, "#{id} .halo")]
  )

  [head_of(tab)] + ["frank", "fifi", "bean"].map(pup => place_of(tab, ".dog.{pup}")) + linkages
}

// The furthest that anything strays from where it is now, in so many seconds.
fn movement(tab: BrowserTab, seconds: Int) -> F64 {
  start = spots_of(tab)
  var furthest = 0.0
  for _ in 0..seconds {
    wait(1s)
    for index, spot in spots_of(tab) { furthest = max(furthest, spot.distance_to(start[index])) }
  }

  furthest
}

test "he and Frank are still 20 seconds after Dogs tug goes off, and move when it's on again" {
  set_time_limit(120s)
  tab = open_slowly()
  tab.store(
    :local,
    "design",
    each(
      `{"legs":[3,3,3,3,3,3,3,3,3,3,3,3,3,3],"play":15}`,
      `{"frank":[12,12,12,12,12,12,12],"play":0}`,
    ),
  )
  tab.click("Shoot up")
  wait(3s)
  tab.click("Dogs tug")
  wait(20s)
  expect movement(tab, 40) <= 1.0
  tab.click("Dogs tug")
  expect movement(tab, 4) > 20.0
}

const view_files = embed "views/"

// A page test doesn't play CSS animations, so this looks for what they would be playing on.
test "no endless animation plays on a toy that's at rest, even with a dog dangling" {
  lines = view_files.flat_map(((_, bytes)) => bytes.utf8_lossy().lines().map(line => Text(line)))
  selectors = lines.filter(line => line.contains("infinite")).map(line => Text(line.cut('{').0))
  tab = open_slowly()
  tab.click("Shoot up")
  wait(3s)
  expect selectors.size > 0 and selectors.all(selector => tab.count(css(selector)) > 0)
  tab.click("Dogs tug")
  wait(20s)
  expect tab.count(css(".bean.airborne")) == 1
  expect selectors.filter(selector => tab.count(css(selector)) > 0) == []
}

// Presses the buttons with Dogs tug off, shoots him up, and waits until he's still.
fn open_shot_up(buttons: [Text], play: Int) -> BrowserTab {
  tab = open_slowly()
  tab.click("Dogs tug")
  for button in buttons { tab.click(button) }
  tab.type("Loosen every rivet", "{play}")
  tab.click("Shoot up")
  wait(20s)
  tab
}

test "on seven loose, curled cells he bows with his shoes down, and doesn't win Heels up" {
  set_time_limit(120s)
  mirror: List<Text> = each([], ["Mirror"])
  tab = open_shot_up(["Add a cell", "Curl"] + mirror, each(3, 15))
  if tab.is_enabled("Reset stunts") { tab.click("Reset stunts") }
  upright = tilt_of(tab)
  tab.click("Bow")
  var deepest = 0.0
  for _ in 0..400 {
    wait(50ms)
    expect shoe_height(tab) <= 3.0
    deepest = max(deepest, upright - tilt_of(tab))
  }

  expect not tab.texts(css(".stunts .done .title")).has("Heels up")

  // Unless he's mirrored, his hat is only a quarter of a millimeter up, so the bow ends at once.
  expect if mirror.is_empty() { deepest < 1.0.to_radians() } else { deepest > 1.2 }
}

test "after a bow that couldn't lift him, a change of design still can" {
  set_time_limit(120s)
  tab = open_shot_up(["Add a cell", "Curl"], 3)
  expect shoe_height(tab) == 0.0
  tab.click("Bow")
  wait(3s)
  tab.click("Add a cell")
  tab.type("Rivet 8", "3")
  wait(20s)
  expect shoe_height(tab).is_near(109.0, 3.0) and tab.texts(css("#height")) == ["41 cm tall"]
}

test "where there's room, a whole bow sways him over 30 cm with his shoes down, and he comes to rest" {
  set_time_limit(120s)
  tab = open_shot_up([], 15)
  tab.click("Bow")
  var widest = 0, deepest = 0.0
  for _ in 0..400 {
    wait(50ms)
    expect shoe_height(tab) == 0.0
    sway = tab.texts(css("#sway"))[0].cut(' ').0.to_int() else panic("the sway isn't a number")
    [left_x, left_y, _, _, right_x, right_y] =
      numbers_in(tab, ".shorts.outline", "d") else panic("his shorts have three corners")
    waist = (right_y - left_y).atan2(right_x - left_x)
    (widest, deepest) = (max(widest, sway), max(deepest, waist - tilt_of(tab)))
  }

  expect widest > 30 and deepest.is_near(1.2, 0.1.to_radians()) and movement(tab, 5) <= 1.0
}
