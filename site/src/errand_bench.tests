// The workbench on an errand.
import test_tabs { css, open_tab, wait }
import ./bench { leave_rows, shifts, shoot_up }
import ./drawing { expect_sound, head_of, place_of, strips }
import ./outings { go_to_errand, open_errand }
import ./ruler { FakeRuler, Ruler }
import ./visits { open_slowly }

with test_tabs, Ruler = FakeRuler {}

test "an errand has its own legs and Undo, and leaving brings back mine" {
  tab = open_slowly()
  for _ in 6..9 { tab.click("Add a cell") }
  tab.type("Loosen every rivet", "15")
  mine = tab.stored(:local, "design")
  go_to_errand(tab, 1)
  expect shifts(tab) == "0 0 0 0 0 0" and strips(tab, "legs").size == 12
  expect tab.texts(css("#off-center")) == ["Snug, 0 off center"] and tab.is_disabled("Undo")

  tab.type("Rivet 2", "-3")
  tab.click("Leave errand")
  expect strips(tab, "legs").size == 18 and tab.texts(css("#play")) == ["±1.5%"]
  expect tab.stored(:local, "design") == mine
  tab.click("Undo")
  expect tab.texts(css("#cell-count")) == ["9 cells"] and tab.texts(css("#play")) == ["±0.3%"]
}

test "my Undo and Redo wait for me through several errands" {
  tab = open_tab("/")
  for control in ["Curl", "Crook", "Undo"] { tab.click(control) }
  for number in [1, 2] {
    go_to_errand(tab, number)
    expect tab.is_disabled("Undo") and tab.is_disabled("Redo")
    tab.click("Snake")
  }

  tab.click("Leave errand")
  tab.click("Redo")
  expect shifts(tab) == "+6% +6% 0 0 0 0"
}

test "he starts an errand folded flat and upright, even from the middle of a show" {
  tab = open_slowly()
  tab.click("Put on a show")
  wait(3.5s)
  go_to_errand(tab, 1)
  for _ in 0..6 {
    expect tab.texts(css("#travel")) == ["from a 0.0 cm squeeze"] and head_of(tab).x == 4.0
    wait(500ms)
  }
}

test "choosing the errand that he's on folds him flat, and its Undo only goes once he leaves" {
  tab = open_slowly()
  tab.click("Show his reach")
  go_to_errand(tab, 1)
  tab.type("Rivet 2", "-3")
  shoot_up(tab)
  go_to_errand(tab, 1)
  expect tab.texts(css("#travel")) == ["from a 0.0 cm squeeze"]
  expect tab.value("Squeeze the handles") == "0"
  expect tab.value("Rivet 2") == "-3" and tab.is_enabled("Undo")

  tab.click("Leave errand")
  expect tab.count(css("#trail")) == 1
  go_to_errand(tab, 1)
  expect tab.value("Rivet 2") == "-3" and tab.is_disabled("Undo")
}

test "on an errand only the legs' rivets can be changed, nothing sways, and he can't bow" {
  tab = open_slowly()
  tab.type("Loosen every rivet", "15")
  tab.click("Frank")
  go_to_errand(tab, 1)
  for control in ["Add a cell", "Remove a cell", "Frank", "Fifi", "Bean", "Bow", "Show his reach"] {
    expect tab.is_disabled(control)
  }

  tab.press_in(css(".dog.frank"), "right")
  expect tab.is_visible("Rivets in his legs") and tab.count(css(".pins")) == 1
  expect tab.count(css(".looseness")) == 0 and tab.count(css("#trail")) == 1
  tab.click("Shoot up")
  wait(2s)
  expect place_of(tab, "#body").x == 0.0
  expect_sound(tab, "legs", 100.0)

  tab.click("Leave errand")
  expect tab.count(css("#trail")) == 0 and tab.is_enabled("Bow")
}

test "Undo, Redo and Start over change only the errand's legs" {
  tab = open_errand(1)
  tab.click("Crook")
  tab.click("Start over")
  expect shifts(tab) == "0 0 0 0 0 0"
  tab.press("ctrl+z")
  expect shifts(tab) == "+6% +6% 0 0 0 0"
  tab.click("Undo")
  expect tab.is_disabled("Undo")
  tab.click("Redo")
  expect shifts(tab) == "+6% +6% 0 0 0 0" and tab.stored(:local, "design") is none
}

type Control = Int where 0 <= it < 9
type Controls = List<Control> where it.size <= 12

test "nothing that's done on an errand changes my design, or its Undo" (controls: Controls) {
  set_time_limit(120s)
  tab = open_slowly(frame_rate: 1)
  tab.click("Curl")
  mine = tab.stored(:local, "design")
  go_to_errand(tab, 1)
  for control in controls {
    if control >= 5 { leave_rows(tab) }
    match control {
      0 => tab.type("Rivet 3", "7")
      1 => tab.press("ctrl+z")
      2 => tab.press("ctrl+shift+z")
      3 => go_to_errand(tab, 3)
      4 => tab.press_in(css(".dog.bean"), "left")
      5 => if tab.is_enabled("Hint") { tab.click("Hint") }
      else => tab.click(["Snake", "Mirror", "Start over"][control - 6])
    }

    expect tab.stored(:local, "design") == mine
  }

  leave_rows(tab)
  tab.click("Leave errand")
  expect shifts(tab) == "+3% +3% +3% +3% +3% +3%" and tab.is_disabled("Redo")
  tab.click("Undo")
  expect shifts(tab) == "+2% 0 0 −1% 0 0" and tab.is_disabled("Undo")
}

test "Hint puts right the lowest rivet that differs from the answer, as one step of Undo" {
  tab = open_errand(1)
  tab.type("Rivet 5", "4")
  tab.type("Rivet 1", "9")
  for hinted in ["0 +4% 0 0 0 0", "0 +4% 0 0 −6% 0", "0 0 0 0 −6% 0"] {
    tab.click("Hint")
    expect shifts(tab) == hinted
  }

  expect tab.is_disabled("Hint") and tab.texts(css("#par")) == ["Par 1"]
  tab.click("Undo")
  expect shifts(tab) == "0 +4% 0 0 −6% 0" and tab.is_enabled("Hint")
}

test "another tab's change to my design clears its Undo, and not the errand's" {
  tab = open_tab("/")
  tab.click("Curl")
  go_to_errand(tab, 1)
  tab.click("Crook")
  tab.store(:local, "design", `{"legs":[1,2,3]}`, is_heard: each(true, false))
  tab.click("Mirror")
  expect shifts(tab) == "−6% −6% 0 0 0 0"
  tab.click("Undo")
  expect tab.is_enabled("Undo")
  tab.click("Leave errand")
  expect shifts(tab) == "+3% +2% +1%" and tab.is_disabled("Undo")
}
