import test_tabs { BrowserTab, css, wait }
import ./bench { fold_flat, shifts, shoot_up }
import ./outings { go_to_errand, is_won, listed_best, open_errand }
import ./ruler { FakeRuler, Ruler }

with test_tabs, Ruler = FakeRuler {}

const untried = "Not won yet"
const starred = "Best 1 with a star"

// Sets errand 1's legs to an answer that has one rivet off center, or to one that has two.
fn build(tab: BrowserTab, off_center: Int) {
  tab.type("Rivet 1", if off_center == 1 { "0" } else { "-3" })
  tab.type("Rivet 2", if off_center == 1 { "-6" } else { "-3" })
}

fn win(tab: BrowserTab, off_center: Int) {
  build(tab, off_center)
  fold_flat(tab)
  shoot_up(tab)
  expect is_won(tab)
}

test "the best is the fewest rivets in a win, and stays through a reload and Reset stunts" {
  tab = open_errand(1)
  expect listed_best(tab, 1) == untried
  build(tab, 2)
  tab.click("Put on a show")
  wait(2s)
  expect tab.is_visible("Errand 1 won, with 2 rivets off center! Par is 1.")
  expect listed_best(tab, 1) == "Best 2"

  win(tab, 1)
  expect tab.is_visible("Errand 1 won, with 1 rivet off center! That's a star.")
  expect listed_best(tab, 1) == starred and tab.texts(css(".errand .best")) == [starred]
  win(tab, 2)
  expect listed_best(tab, 1) == starred and listed_best(tab, 2) == untried

  tab.store(:local, "stunt/moon", "won")
  tab.reload()
  expect listed_best(tab, 1) == starred
  tab.click("Reset stunts")
  tab.reload()
  go_to_errand(tab, 1)
  expect listed_best(tab, 1) == starred and shifts(tab) == "0 0 0 0 −3% −3%"
}

test "centering a rivet after a win doesn't better it" {
  tab = open_errand(1)
  win(tab, 2)
  build(tab, 1)
  wait(2s)
  expect listed_best(tab, 1) == "Best 2"
}

test "bests from two tabs add up, and nonsense in one errand's data costs nothing else" {
  (first, second) = (open_errand(1), open_errand(2))
  first.store(:local, "design", `{"legs":[1,2,3]}`)
  first.store(:local, "stunt/cat", "won")
  win(first, 1)
  second.type("Rivet 11", "10")
  shoot_up(second)
  go_to_errand(second, 1)
  win(second, 2)
  expect listed_best(first, 2) == starred
  for tab in [first, second] {
    tab.reload()
    expect listed_best(tab, 1) == starred and listed_best(tab, 2) == starred
  }

  stunts = first.texts(css(".stunts .done .title"))
  for key in ["errand-legs/1", "errand-win/1/1"] { first.store(:local, key, "nonsense") }
  first.reload()
  expect shifts(first) == "+3% +2% +1%" and first.texts(css(".stunts .done .title")) == stunts
  expect listed_best(first, 1) == untried and listed_best(first, 2) == starred
  go_to_errand(first, 1)
  expect shifts(first) == "0 0 0 0 0 0"
  go_to_errand(first, 2)
  expect first.value("Rivet 11") == "10"
}

test "tabs that win different errands in the same frame keep both wins" {
  tabs = [open_errand(1), open_errand(2), open_errand(1)]
  for tab in tabs[..2] { tab.click("Hint") }
  wait(100ms)
  for tab in tabs { tab.click("Shoot up") }
  wait(1s)
  for tab in tabs {
    expect is_won(tab)
    tab.reload()
    expect listed_best(tab, 1) == starred and listed_best(tab, 2) == starred
  }
}

test "a tab that slept through a better win doesn't wipe it out" {
  tab = open_errand(1)
  tab.store(:local, "errand-win/1/1", "won", is_heard: false)
  win(tab, 2)
  expect listed_best(tab, 1) == starred
}

test "a win that can't be saved is listed for this visit, and its toast says so" {
  tab = open_errand(1)
  win(tab, 2)
  build(tab, 1)
  tab.set_storage_full(true)
  win(tab, 1)
  expect tab.is_visible(
    "Errand 1 won, with 1 rivet off center! That's a star. This browser wouldn't save it."
  )
  win(tab, 2)
  expect listed_best(tab, 1) == starred
  tab.reload()
  expect listed_best(tab, 1) == "Best 2"
}
