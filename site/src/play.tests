import test_tabs { BrowserTab, css, wait }
import ./drawing { head_of, place_of }
import ./ruler { FakeRuler, Ruler }
import ./visits { open_slowly }

with test_tabs, Ruler = FakeRuler {}

fn is_bowing(tab: BrowserTab) -> Bool { head_of(tab).y < place_of(tab, "#body").y + 40.0 }

test "he bows, and straightens up again by himself" {
  tab = open_slowly()
  tab.click("Bow")
  tab.click("Bow")
  wait(1s)
  expect is_bowing(tab)
  wait(1s)
  expect not is_bowing(tab)
}

test "in a show he shoots up, bows and folds flat" {
  tab = open_slowly()
  tab.click("Put on a show")
  wait(2s)
  expect tab.count(css("#legs .stopped")) == 1 and not is_bowing(tab)
  wait(2s)
  expect is_bowing(tab) and tab.is_disabled("Put on a show")
  wait(3s)
  expect tab.texts(css("#height")) == ["26 cm tall"] and tab.is_enabled("Put on a show")
}

test "taking the handles ends a show" {
  tab = open_slowly()
  tab.click("Put on a show")
  wait(500ms)
  tab.type("Squeeze the handles", "40")
  expect tab.is_enabled("Put on a show")
  wait(3.5s)
  expect tab.value("Squeeze the handles") == "40" and not is_bowing(tab)
}

test "a stunt is ticked off once, and stays done" {
  tab = open_slowly()
  tab.click("Add a cell")
  tab.click("Add a cell")
  wait(1s)
  expect tab.count(css(".stunts li")) == 6 and tab.count(css(".stunts .done")) == 0

  tab.click("Shoot up")
  wait(2s)
  expect tab.count(css(".toast")) == 1 and tab.is_visible("Airlift! That's 1 of 6 stunts.")
  tab.click("Fold flat")
  wait(2s)
  expect tab.texts(css(".stunts .done .title")) == ["Airlift"]
}

test "the cat purrs once he has reached her, and the kite stays where it is" {
  tab = open_slowly()
  tab.click("Add a cell")
  tab.click("Overreach")
  tab.type("Rivet 1", "10")
  expect tab.count(css(".heart")) == 0
  tab.click("Shoot up")
  wait(4s)
  expect tab.texts(css(".stunts .done .title")) == ["Pet the cat"]
  expect tab.count(css(".heart")) == 1 and tab.count(css(".kite:not(.free)")) == 1
}
