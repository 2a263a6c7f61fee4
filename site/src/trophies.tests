import test_tabs { BrowserTab, css, open_blank_tab, wait }
import ./bench { leave_rows }
import ./ruler { FakeRuler, Ruler }
import ./visits { open_slowly }

with test_tabs, Ruler = FakeRuler {}

fn ticked(tab: BrowserTab) -> List<Text> { tab.texts(css(".stunts .done .title")) }

// Shoots him up on legs of this shape, and folds him flat again.
fn perform(tab: BrowserTab, shape: Str) {
  tab.click(shape)
  wait(1s)
  tab.click("Shoot up")
  wait(3s)
  tab.click("Fold flat")
  wait(1s)
}

fn pet_the_cat(tab: BrowserTab) { perform(tab, "Overreach") }

test "a stunt stays won through Undo, Redo, Start over and a reload, with no second toast" {
  tab = open_slowly()
  pet_the_cat(tab)
  for control in ["Undo", "Redo", "Start over"] {
    tab.click(control)
    expect ticked(tab) == ["Pet the cat"]
  }

  tab.reload()
  wait(1s)
  expect ticked(tab) == ["Pet the cat"] and tab.count(css(".heart")) == 1
  expect tab.count(css(".toast")) == 0

  // Nor is there one for doing it again.
  tab.click("Overreach")
  tab.click("Shoot up")
  for _ in 0..4 {
    wait(1s)
    expect tab.count(css(".toast")) == 0
  }
}

test "each stunt that was saved comes back by itself, with its prize" {
  stunt = Stunt.all[each(0..Stunt.all.size)]
  tab = open_blank_tab()
  tab.store(:local, "stunt/{stunt.name}", "won")
  tab.visit("/")
  expect ticked(tab) == [stunt.title]
  for (prize, selector) in [(Stunt.cat, ".heart"), (:kite, ".kite.free"), (:moon, ".moon.awake")] {
    expect (tab.count(css(selector)) == 1) == (stunt == prize)
  }
}

test "a win shows in another tab, and clears neither tab's Undo" {
  (first, second) = (open_slowly(), open_slowly())
  first.click("Overreach")
  second.click("Shoot up")
  wait(3s)
  expect ticked(first) == ["Pet the cat"] and first.count(css(".toast")) == 0
  expect first.is_enabled("Undo")

  second.click("Fold flat")
  wait(1s)
  second.click("Mirror")
  second.click("Add a cell")
  second.type("Rivet 1", "-7")
  second.type("Rivet 6", "0")
  leave_rows(second)
  second.click("Shoot up")
  wait(3s)
  expect ticked(second).has("Free the kite") and second.is_enabled("Undo")
}

test "a tab that slept through another's win adds to it" {
  tab = open_slowly()
  tab.store(:local, "stunt/moon", "won", is_heard: false)
  pet_the_cat(tab)
  expect ticked(tab) == ["Pet the cat", "Touch the moon"]
  tab.reload()
  expect ticked(tab) == ["Pet the cat", "Touch the moon"]
}

test "tabs that win at the same time get one toast for each stunt between them" {
  tabs = [open_slowly(), open_slowly(), open_slowly()]
  tabs[0].store(:local, "design", `{"legs":[0,0,0,0,0,0,0,0,0,0,0,0,0],"play":0}`)
  wait(1s)
  for tab in tabs { tab.click("Shoot up") }
  wait(2s)
  expect tabs.sum(tab => tab.count(css(".toast"))) == 2
  expect tabs.all(tab => ticked(tab) == ["Airlift", "Touch the moon"])
}

test "saved stunts that can't be read count as none, and the design still loads" {
  tab = open_slowly()
  tab.store(:local, "design", `{"legs":[0,0,0,0,0,0,0,0,0]}`)
  nonsense = each("nonsense", "", "true", `["cat"]`)
  for stunt in Stunt.all { tab.store(:local, "stunt/{stunt.name}", nonsense) }
  tab.reload()
  expect tab.texts(css("#cell-count")) == ["9 cells"] and ticked(tab) == []
  tab.click("Shoot up")
  wait(3s)
  tab.reload()
  expect ticked(tab) == ["Airlift"]
}

test "a win that can't be saved is ticked for this visit, and its one toast says so" {
  tab = open_slowly()
  tab.click("Add a cell")
  tab.click("Add a cell")
  tab.set_storage_full(true)
  tab.click("Shoot up")
  wait(2s)
  expect tab.is_visible("Airlift! That's 1 of 6 stunts. This browser wouldn't save it.")
  wait(4s)
  expect ticked(tab) == ["Airlift"] and tab.count(css(".toast")) == 0
}

test "Reset stunts clears them for good, and leaves the design and its Undo alone" {
  tab = open_slowly()
  expect tab.is_disabled("Reset stunts")
  pet_the_cat(tab)
  design = tab.stored(:local, "design")
  tab.click("Reset stunts")
  expect ticked(tab) == [] and tab.count(css(".heart")) == 0 and tab.is_disabled("Reset stunts")
  expect tab.stored(:local, "design") == design and tab.is_enabled("Undo")
  tab.click("Start over")
  tab.reload()
  expect ticked(tab) == [] and tab.is_disabled("Reset stunts")
}

test "a stunt that he's doing as they're reset is won again" {
  tab = open_slowly()
  tab.store(:local, "stunt/moon", "won")
  tab.store(:local, "design", `{"legs":[0,0,0,0,0,0,0,0],"play":0}`)
  tab.click("Shoot up")
  wait(6s)
  tab.click("Reset stunts")
  wait(1s)
  expect ticked(tab) == ["Airlift"] and tab.is_visible("Airlift! That's 1 of 6 stunts.")
}

// These legs curl away from the cat.
fn kick_up_heels(tab: BrowserTab) {
  tab.click("Straight")
  for cell in 1..=6 { tab.type("Rivet {cell}", "-7") }
  leave_rows(tab)
  wait(1s)
  tab.click("Shoot up")
  wait(2s)
  tab.click("Fold flat")
  wait(1s)
}

test "wins from two tabs add up, and a reset in one holds in both" {
  set_time_limit(120s)
  (first, second) = (open_slowly(), open_slowly())
  pet_the_cat(first)
  kick_up_heels(second)
  for tab in [first, second] {
    tab.reload()
    expect ticked(tab) == ["Pet the cat", "Heels up"]
  }

  first.click("Reset stunts")
  wait(100ms)
  expect ticked(second) == []
  kick_up_heels(second)
  for tab in [first, second] {
    tab.reload()
    expect ticked(tab) == ["Heels up"]
  }
}

test "a tab that slept through a reset brings no old win back, and can win one afresh" {
  tab = open_slowly()
  for name in ["cat", "heels"] { tab.store(:local, "stunt/{name}", "won") }
  expect ticked(tab) == ["Pet the cat", "Heels up"]
  for name in ["cat", "heels"] { tab.store(:local, "stunt/{name}", none, is_heard: false) }
  kick_up_heels(tab)
  tab.reload()
  expect ticked(tab) == ["Heels up"]
}

test "Reset stunts also clears wins that its tab never heard of, or couldn't save" {
  tab = open_slowly()
  tab.set_storage_full(true)
  kick_up_heels(tab)
  tab.set_storage_full(false)
  tab.store(:local, "stunt/moon", "won", is_heard: false)
  tab.click("Reset stunts")
  expect ticked(tab) == []
  tab.reload()
  expect ticked(tab) == []
}
