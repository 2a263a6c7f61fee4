// The markers that point to a cat, kite or moon that's off the stage.
import test_tabs { BrowserTab, css, wait }
import ./drawing { Spot, numbers_in }
import ./gestures { middle_of }
import ./outings { go_to_errand }
import ./ruler { FakeRuler, Ruler }
import ./visits { open_slowly }

with test_tabs

fn marked(tab: BrowserTab) -> List<Text> {
  names: List<Text> = ["cat", "kite", "moon"]
  names.filter(name => tab.count(css("#to-{name}")) == 1)
}

test "a marker goes once its prize is in sight or won, and on an errand" with Ruler = FakeRuler {} {
  tab = open_slowly(frame_rate: 10)
  wait(1s)
  expect marked(tab) == ["kite", "moon"]
  tab.click("Shoot up")
  wait(2s)
  expect marked(tab) == ["moon"]

  go_to_errand(tab, 1)
  wait(1s)
  expect marked(tab) == []

  // He comes back folded flat, and the camera is then too close to show the cat.
  tab.click("Leave errand")
  wait(1s)
  expect marked(tab) == ["cat", "kite", "moon"]
  tab.store(:local, "stunt/moon", "won")
  expect marked(tab) == ["cat", "kite"]
  tab.click("Reset stunts")
  expect marked(tab) == ["cat", "kite", "moon"]
}

test "in any window, just what's off the stage has a small marker at its edge, which points to it" {
  set_time_limit(120s)
  (width, height, names) =
    each((1366, 768, "kite moon"), (390, 800, "cat kite moon"), (900, 1300, "cat kite"))
  tab = open_slowly(frame_rate: 10)
  tab.resize(width, height)
  wait(3s)
  expect marked(tab).join(" ") == names

  stage = tab.bounding_box(css("#stage"))
  for (name, prize) in [("cat", ".cat:nth-child(2)"), ("kite", ".sail"), ("moon", ".moon")] {
    Spot { x, y } = middle_of(tab.bounding_box(css(".prizes {prize}")))
    is_on_stage = 0.0 <= x - stage.x <= stage.width and 0.0 <= y - stage.y <= stage.height
    expect marked(tab).has(name) != is_on_stage
    if is_on_stage { continue }

    box = tab.bounding_box(css("#to-{name}"))
    gaps = [
      box.x - stage.x,
      box.y - stage.y,
      stage.x + stage.width - box.x - box.width,
      stage.y + stage.height - box.y - box.height,
    ]

    expect gaps.all(gap => gap > -5.0) and gaps.any(gap => gap < 10.0) and box.width < 50.0
    from = middle_of(box)
    angle = numbers_in(tab, "#to-{name} .pointer", "transform")[0]
    expect ((from.y - y).atan2(x - from.x) - angle.to_radians()).cos() > 0.95
  }
}
