// The trail, as the page draws it.
import test_tabs { BrowserTab, css, open_tab, wait }
import ./drawing { Spot, are_in_picture, front_hand_of, trail_of }
import ./ruler { FakeRuler, Ruler }
import ./visits { open_slowly }

with test_tabs, Ruler = FakeRuler {}

fn open_with_trail() -> BrowserTab {
  tab = open_slowly()
  tab.click("Show his reach")
  tab.click("Fold flat")
  tab
}

fn is_at(spot: Spot?, x: F64, y: F64) -> Bool {
  spot is some(found) and found.distance_to(Spot { x, y }) <= 2.0
}

test "there's no trail until Show his reach is on, and it lies behind the toy" {
  tab = open_tab("/")
  expect not tab.is_checked("Show his reach") and tab.count(css("#trail")) == 0
  tab.click("Show his reach")
  toy = "#frank, #fifi, #bean, .handle, .walker, #highlight-legs, g:has(> .pins)"
  expect tab.count(css(".reach ~ :is({toy})")) == tab.count(css(toy))
  tab.click("Show his reach")
  expect tab.count(css("#trail")) == 0
}

test "the trail follows each change at once" {
  tab = open_with_trail()
  expect is_at(trail_of(tab).first(), 72.0, 153.0) and is_at(trail_of(tab).last(), 55.0, 680.0)
  tab.click("Overreach")
  expect is_at(trail_of(tab).last(), 546.0, 405.0)
  tab.click("Mirror")
  expect is_at(trail_of(tab).last(), -434.0, 495.0)
  tab.click("Undo")
  expect is_at(trail_of(tab).last(), 546.0, 405.0)
}

test "loosening the rivets or bowing doesn't move the trail" {
  tab = open_with_trail()
  before = trail_of(tab)
  tab.type("Loosen every rivet", "15")
  tab.click("Shoot up")
  tab.click("Bow")
  wait(1s)
  expect trail_of(tab) == before
}

test "the trail of twelve curled cells swings out, and ends where his hand does" {
  tab = open_with_trail()
  for _ in 6..12 { tab.click("Add a cell") }
  tab.click("Curl")
  expect (trail_of(tab).map(spot => spot.x).max() else 0.0).is_near(763.0, 2.0)
  expect is_at(trail_of(tab).last(), 259.0, 135.0)
  tab.type("Loosen every rivet", "0")
  tab.click("Shoot up")
  wait(2s)
  expect is_at(front_hand_of(tab), 259.0, 135.0)
}

test "the whole trail is in the picture from the first frame after a change" {
  tab = open_with_trail()
  for _ in 6..14 { tab.click("Add a cell") }
  for shape in ["Straight", "Overreach", "Mirror", "Curl", "Snake"] {
    tab.click(shape)
    wait(100ms)
    expect are_in_picture(tab, trail_of(tab), room: 20.0)
  }
}
