import test_tabs { BrowserTab, css, open_blank_tab, open_tab, wait }

with test_tabs

fn open_slowly() -> BrowserTab {
  tab = open_tab("/")
  tab.set_frame_rate(20)
  tab
}

fn ticked(tab: BrowserTab) -> List<Text> { tab.texts(css(".stunts .done .title")) }

// Shoots him up on legs of this shape, and folds him flat again.
fn perform(tab: BrowserTab, shape: Str) {
  tab.click(shape)
  wait(1s)
  tab.click("Shoot up")
  wait(3s)
  tab.click("Fold flat")
  wait(1s)
}

fn pet_the_cat(tab: BrowserTab) { perform(tab, "Overreach") }

test "a stunt stays won through Undo, Redo, Start over and a reload, with no second toast" {
  tab = open_slowly()
  pet_the_cat(tab)
  for control in ["Undo", "Redo", "Start over"] {
    tab.click(control)
    expect ticked(tab) == ["Pet the cat"]
  }

  tab.reload()
  wait(1s)
  expect ticked(tab) == ["Pet the cat"] and tab.count(css(".heart")) == 1
  expect tab.count(css(".toast")) == 0

  // Nor is there one for doing it again.
  tab.click("Overreach")
  tab.click("Shoot up")
  for _ in 0..4 {
    wait(1s)
    expect tab.count(css(".toast")) == 0
  }
}

test "each stunt that was saved comes back by itself, with its prize" {
  stunt = Stunt.all[each(0..Stunt.all.size)]
  tab = open_blank_tab()
  tab.store(:local, "stunt/{stunt.name}", "won")
  tab.visit("/")
  expect ticked(tab) == [stunt.title]
  for (prize, selector) in [(Stunt.cat, ".heart"), (:kite, ".kite.free"), (:moon, ".moon.awake")] {
    expect (tab.count(css(selector)) == 1) == (stunt == prize)
  }
}

test "a win shows in another tab, and clears neither tab's Undo" {
  (first, second) = (open_slowly(), open_slowly())
  first.click("Overreach")
  second.click("Shoot up")
  wait(3s)
  expect ticked(first) == ["Pet the cat"] and first.count(css(".toast")) == 0
  expect first.is_enabled("Undo")

  second.click("Fold flat")
  wait(1s)
  second.click("Mirror")
  second.click("Add a cell")
  second.type("Rivet 1", "-7")
  second.type("Rivet 6", "0")
  second.click("Shoot up")
  wait(3s)
  expect ticked(second).has("Free the kite") and second.is_enabled("Undo")
}

test "a tab that slept through another's win adds to it" {
  tab = open_slowly()
  tab.store(:local, "stunt/moon", "won", is_heard: false)
  pet_the_cat(tab)
  expect ticked(tab) == ["Pet the cat", "Touch the moon"]
  tab.reload()
  expect ticked(tab) == ["Pet the cat", "Touch the moon"]
}

test "tabs that win at the same time get one toast for each stunt between them" {
  tabs = [open_slowly(), open_slowly(), open_slowly()]
  tabs[0].store(:local, "design", `{"legs":[0,0,0,0,0,0,0,0,0,0,0,0,0],"play":0}`)
  wait(1s)
  for tab in tabs { tab.click("Shoot up") }
  wait(2s)
  expect tabs.sum(tab => tab.count(css(".toast"))) == 2
  expect tabs.all(tab => ticked(tab) == ["Airlift", "Touch the moon"])
}

test "saved stunts that can't be read count as none, and the design still loads" {
  tab = open_slowly()
  tab.store(:local, "design", `{"legs":[0,0,0,0,0,0,0,0,0]}`)
  nonsense = each("nonsense", "", "true", `["cat"]`)
  for stunt in Stunt.all { tab.store(:local, "stunt/{stunt.name}", nonsense) }
  tab.reload()
  expect tab.texts(css("#cell-count")) == ["9 cells"] and ticked(tab) == []
  tab.click("Shoot up")
  wait(3s)
  tab.reload()
  expect ticked(tab) == ["Airlift"]
}

test "a win that can't be saved is ticked for this visit, and its one toast says so" {
  tab = open_slowly()
  tab.click("Add a cell")
  tab.click("Add a cell")
  tab.set_storage_full(true)
  tab.click("Shoot up")
  wait(2s)
  expect tab.is_visible("Airlift! That's 1 of 6 stunts. This browser wouldn't save it.")
  wait(4s)
  expect ticked(tab) == ["Airlift"] and tab.count(css(".toast")) == 0
}
