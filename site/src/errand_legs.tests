import test_tabs { css, open_tab, wait }
import ./bench { shifts }
import ./outings { go_to_errand, open_errand }
import ./ruler { FakeRuler, Ruler }

with test_tabs, Ruler = FakeRuler {}

test "a visit starts on my own design, and an errand still has its moved rivet" {
  tab = open_errand(1)
  tab.type("Rivet 2", "-3")
  tab.reload()
  expect shifts(tab) == "+2% 0 0 −1% 0 0" and tab.count(css(".errand")) == 0
  go_to_errand(tab, 2)
  expect tab.texts(css("#off-center")) == ["Snug, 0 off center"]
  go_to_errand(tab, 1)
  expect shifts(tab) == "0 0 0 0 −3% 0"
}

test "tabs on different errands keep their own legs and their own Undo" {
  (first, second) = (open_errand(1), open_errand(2))
  for notch in 1..=3 {
    first.type("Rivet 1", "{notch}")
    second.type("Rivet 1", "{-notch}")
  }

  wait(100ms)
  expect first.is_enabled("Undo") and second.is_enabled("Undo")
  go_to_errand(first, 2)
  go_to_errand(second, 1)
  expect first.value("Rivet 1") == "-3" and second.value("Rivet 1") == "3"
}

test "another tab's change to this errand is kept, and can't be undone from here" {
  tab = open_errand(1)
  tab.click("Crook")
  tab.store(:local, "errand-legs/1", `{"legs":[5,0,0,0,0,0]}`, is_heard: each(true, false))
  tab.type("Rivet 2", "7")
  expect shifts(tab) == "0 0 0 0 +7% +5%"
  tab.click("Undo")
  expect shifts(tab) == "0 0 0 0 0 +5%" and tab.is_disabled("Undo")
}

test "saved legs that can't be read, or don't fit, are straight and can be saved over" {
  tab = open_tab("/")
  nonsense = each("nonsense", "", "null", "\{}", `{"legs":[1,2,3]}`, `{"legs":[0,0,0,0,0,13]}`)
  tab.store(:local, "errand-legs/1", nonsense)
  go_to_errand(tab, 1)
  expect shifts(tab) == "0 0 0 0 0 0"
  tab.click("Crook")
  tab.reload()
  go_to_errand(tab, 1)
  expect shifts(tab) == "+6% +6% 0 0 0 0"
}

test "legs that can't be saved last for the visit, and one toast says so" {
  tab = open_errand(1)
  tab.set_storage_full(true)
  for control in ["Curl", "Crook", "Mirror", "Undo"] { tab.click(control) }
  expect tab.count(css(".toast")) == 1
  expect tab.is_visible("This browser wouldn't save his legs for errand 1.")
  tab.click("Leave errand")
  go_to_errand(tab, 1)
  expect shifts(tab) == "+6% +6% 0 0 0 0"
}
