// How the toy comes to rest when Dogs tug is off, measured from what the page draws.
import test_tabs { BrowserTab, css, open_tab, wait }
import ./drawing { Spot, head_of, place_of, strips }
import ./ruler { FakeRuler, Ruler }

with test_tabs, Ruler = FakeRuler {}

// His head, each dog's harness, and each linkage's strips and highlight.
fn spots_of(tab: BrowserTab) -> List<Spot> {
  linkages = ["legs", "frank", "fifi", "bean"].flat_map(
    id => strips(tab, id).flat_map(line => [line.from, line.to]) + [place_of(tab, "#{id} .halo")]
  )

  [head_of(tab)] + ["frank", "fifi", "bean"].map(pup => place_of(tab, ".dog.{pup}")) + linkages
}

// The furthest that anything strays from where it is now, in so many seconds.
fn movement(tab: BrowserTab, seconds: Int) -> F64 {
  start = spots_of(tab)
  var furthest = 0.0
  for _ in 0..seconds {
    wait(1s)
    for index, spot in spots_of(tab) { furthest = max(furthest, spot.distance_to(start[index])) }
  }

  furthest
}

test "he and Frank are still 20 seconds after Dogs tug goes off, and move when it's on again" {
  set_time_limit(120s)
  tab = open_tab("/")
  tab.set_frame_rate(20)
  tab.store(
    :local,
    "design",
    each(
      `{"legs":[3,3,3,3,3,3,3,3,3,3,3,3,3,3],"play":15}`,
      `{"frank":[12,12,12,12,12,12,12],"play":0}`,
    ),
  )
  tab.click("Shoot up")
  wait(3s)
  tab.click("Dogs tug")
  wait(20s)
  expect movement(tab, 40) <= 1.0
  tab.click("Dogs tug")
  expect movement(tab, 4) > 20.0
}

const view_files = embed "views/"

// A page test doesn't play CSS animations, so this looks for what they would be playing on.
test "no endless animation plays on a toy that's at rest, even with a dog dangling" {
  lines = view_files.flat_map(((_, bytes)) => bytes.utf8_lossy().lines().map(line => Text(line)))
  selectors = lines.filter(line => line.contains("infinite")).map(line => Text(line.cut('{').0))
  tab = open_tab("/")
  tab.set_frame_rate(20)
  tab.click("Shoot up")
  wait(3s)
  expect selectors.size > 0 and selectors.all(selector => tab.count(css(selector)) > 0)
  tab.click("Dogs tug")
  wait(20s)
  expect tab.count(css(".bean.airborne")) == 1
  expect selectors.filter(selector => tab.count(css(selector)) > 0) == []
}
