import json
import random
import test_tabs { BrowserTab, css, open_tab, wait }
import ./bench { shifts }
import ./drawing { drawn_notches, expect_close_up_of, expect_sound, place_of, strips }
import ./ruler { FakeRuler, Ruler }
import ./visits { open_slowly, open_snug }

with test_tabs, Ruler = FakeRuler {}

test "a rivet that's moved off center curves the legs, and its cell becomes the one that stops them" {
  tab = open_snug()
  tab.click("Straight")
  tab.click("Shoot up")
  wait(1s)
  expect place_of(tab, "#body").x == 0.0

  tab.type("Rivet 2", "-10")
  wait(1s)
  expect place_of(tab, "#body").x < -300.0
  expect shifts(tab) == "0 0 0 0 −10% 0"
  expect tab.texts(css("#limit")) == ["Cell 2 is at its limit"]
  expect tab.texts(css("li.stopped .cell")) == ["2"]

  // The gap is √0.136 of a strip, at which a centered cell crosses at 2 × asin(0.3688).
  expect tab.texts(css(".angle")) == ["43°", "43°", "43°", "43°", "37°", "43°"]
  expect_sound(tab, "legs", 100.0)
}

test "cells are added and removed at the top, between two and fourteen" {
  tab = open_snug()
  tab.click("Add a cell")
  expect shifts(tab) == "0 +2% 0 0 −1% 0 0"
  for _ in 0..7 { tab.click("Add a cell") }
  wait(100ms)
  expect tab.is_disabled("Add a cell") and tab.texts(css("#cell-count")) == ["14 cells"]
  expect strips(tab, "legs").size == 28

  for _ in 0..12 { tab.click("Remove a cell") }
  wait(100ms)
  expect tab.is_disabled("Remove a cell") and strips(tab, "legs").size == 4
  expect_sound(tab, "legs", 100.0)
}

test "a leash is rebuilt on its own tab, and the legs are left alone" {
  tab = open_snug()
  tab.click("Bean")
  tab.click("Remove a cell")
  tab.click("Crook")
  tab.click("Mirror")
  wait(1s)
  expect shifts(tab) == "0 0 0 0 0 −6% −6%" and strips(tab, "bean").size == 14
  expect tab.texts(css("li.tightest .cell")) == ["6"]
  expect_sound(tab, "bean", 50.0)

  tab.click("Legs")
  expect shifts(tab) == "+2% 0 0 −1% 0 0"
}

test "each leash is drawn with its rivets where its own sliders put them" {
  tab = open_snug()
  moves = [("Frank", "frank", 2, 5), ("Fifi", "fifi", 4, -7), ("Bean", "bean", 3, 9)]
  for (title, _, cell, notch) in moves {
    tab.click(title)
    tab.click("Straight")
    tab.type("Rivet {cell}", "{notch}")
  }

  wait(1s)
  for (_, id, cell, notch) in moves {
    for index, drawn in drawn_notches(strips(tab, id)) {
      expect drawn.is_near(if index + 1 == cell { F64(notch) } else { 0.0 }, 0.1)
    }
  }
}

test "every ready-made shape keeps the rules" {
  tab = open_snug()
  tab.click("Shoot up")
  for shape in Shape.all {
    tab.click(shape.title)
    wait(1s)
    expect tab.texts(css(".shapes [aria-pressed=true]")) == [shape.title]
    expect_sound(tab, "legs", 100.0)
  }
}

test "the close-up measures the tightest cell" {
  tab = open_snug()
  tab.type("Rivet 2", "-10")
  tab.click("Shoot up")
  wait(1s)
  expect tab.texts(css(".close-up h2")) == ["Tightest: cell 2"]
  expect tab.texts(css(".close-up dd"))
    == ["40.0 and 60.0 mm", "62° counterclockwise", "37°, at its limit"]

  // A leash's strips are 50 mm long.
  tab.click("Frank")
  tab.click("Straight")
  tab.click("Fold flat")
  wait(1s)
  expect tab.texts(css(".close-up dd"))[..2] == ["25.0 and 25.0 mm", "none"]
}

test "the close-up draws the cell that it names, whichever cell of whichever linkage that is" {
  tab = open_snug()
  for (title, id) in [("Legs", "legs"), ("Frank", "frank"), ("Fifi", "fifi"), ("Bean", "bean")] {
    tab.click(title)

    // Each of these is further off center than the last, so its cell takes over.
    for (cell, notch, handles) in [(3, 4, 30), (1, -6, 100), (6, 8, 60)] {
      tab.type("Rivet {cell}", "{notch}")
      tab.type("Squeeze the handles", "{handles}")
      wait(500ms)
      expect tab.texts(css(".close-up h2")) == ["Tightest: cell {cell}"]
      expect_close_up_of(tab, id)
    }
  }
}

test "the close-up keeps up as loose rivets move the highlight" {
  tab = open_snug()
  tab.click("Curl")
  tab.type("Loosen every rivet", "15")
  var headings = Set<Text>()
  for _ in 0..20 {
    wait(200ms)
    expect_close_up_of(tab, "legs")
    headings.add(tab.texts(css(".close-up h2"))[0])
  }

  expect headings.size > 1
}

test "each change is undone and redone, and one that changes nothing isn't a step" {
  tab = open_tab("/")
  expect tab.is_disabled("Undo") and tab.is_disabled("Redo")
  tab.click("Curl")
  tab.click("Curl")
  tab.click("Remove a cell")
  tab.type("Rivet 1", "-7")
  expect shifts(tab) == "+3% +3% +3% +3% −7%"

  // The focus is still on the slider.
  tab.press("ctrl+z")
  expect shifts(tab) == "+3% +3% +3% +3% +3%"
  tab.click("Undo")
  tab.click("Undo")
  expect shifts(tab) == "+2% 0 0 −1% 0 0" and tab.is_disabled("Undo")
  tab.press("ctrl+shift+z")
  expect shifts(tab) == "+3% +3% +3% +3% +3% +3%"

  tab.click("Start over")
  expect shifts(tab) == "+2% 0 0 −1% 0 0" and tab.is_disabled("Redo")
  tab.click("Undo")
  expect shifts(tab) == "+3% +3% +3% +3% +3% +3%"
}

test "undoing a cell leaves the keyboard on the rivet that it was on" {
  tab = open_snug()
  tab.click("Add a cell")
  tab.press_in("Rivet 3", "ctrl+z")
  expect tab.is_focused("Rivet 3")
}

test "a slider stays with its own cell, in any linkage, as cells come and go" {
  tab = open_snug()
  tab.click(each("Legs", "Frank", "Fifi", "Bean"))
  for _ in 0..3 { tab.click("Remove a cell") }
  for cell in 1..=3 {
    tab.focus("Rivet {cell}")
    for key in ["ctrl+z", "ctrl+z", "ctrl+shift+z", "ctrl+shift+z"] {
      tab.press(key)
      expect tab.is_focused("Rivet {cell}")
    }
  }
}

// Drags a slider's thumb to one end and then to the other, without letting go in between.
fn sweep(tab: BrowserTab, slider: Str, ends_high: Bool) {
  (low, high) = (2.0, tab.bounding_box(slider).width - 2.0)
  tab.point_at(slider, if ends_high { low } else { high }, 10.0)
  tab.pointer_down()
  tab.point_at(slider, if ends_high { high } else { low }, 10.0)
  tab.pointer_up()
}

test "Undo and Redo go through just the designs that slides have ended in" {
  set_time_limit(120s)
  tab = open_slowly(frame_rate: 1)
  sliders = ["Rivet 1", "Loosen every rivet"]
  ends = [["-12", "12"], ["0", "15"]]

  // Each version has the two sliders' values. About half of the sweeps end where they began.
  var versions: List<List<Text>> = [["0", "3"]], at = 0, rng = random.new(1)
  for _ in 0..50 {
    match rng.below(4) {
      0 => {
        tab.press("ctrl+z")
        at = max(at - 1, 0)
      }
      1 => {
        tab.press("ctrl+shift+z")
        at = min(at + 1, versions.size - 1)
      }
      else => {
        (slider, end) = (rng.below(2), rng.below(2))
        sweep(tab, sliders[slider], end == 1)
        var version = copy versions[at]
        version[slider] = ends[slider][end]
        if version != versions[at] {
          versions = versions[..=at] + [version]
          at += 1
        }
      }
    }

    expect sliders.map(slider => tab.value(slider)) == versions[at]
    expect tab.is_enabled("Undo") == (at > 0) and tab.is_enabled("Redo") == (at < versions.size - 1)
  }
}

test "the design is still there after a reload" {
  tab = open_snug()
  tab.click("Snake")
  tab.reload()
  expect shifts(tab) == "+5% 0 −5% −5% 0 +5%" and tab.texts(css("#play")) == ["Snug"]
}

test "a saved design that breaks the limits is set aside" {
  tab = open_tab("/")
  for damaged in [`{"legs":[0,99]}`, `{"legs":[]}`, `{"play":-1}`, "nonsense"] {
    tab.store(:local, "design", damaged)
    tab.reload()
    expect shifts(tab) == "+2% 0 0 −1% 0 0" and tab.value("Loosen every rivet") == "3"
  }
}

test "a change in another tab is shown, and can't be undone from this one" {
  (tab, other) = (open_snug(), open_tab("/"))
  other.click("Crook")
  wait(100ms)
  expect shifts(tab) == "+6% +6% 0 0 0 0" and tab.is_disabled("Undo")
}

test "a tab that slept through another tab's change doesn't wipe it out" {
  tab = open_snug()
  tab.store(:local, "design", `{"frank":[5,5,5]}`, is_heard: false)
  tab.click("Add a cell")
  tab.reload()
  tab.click("Frank")
  expect shifts(tab) == "+5% +5% +5%"
}

// Every control that saves the design. A slider has the value that it's set to.
const edits: List<(Text, Text?)> = [
  ("Add a cell", none),
  ("Remove a cell", none),
  ("Snake", none),
  ("Mirror", none),
  ("Start over", none),
  ("Undo", none),
  ("Redo", none),
  ("Rivet 2", "7"),
  ("Loosen every rivet", "9"),
]

test "every edit saves the same design, whether or not its tab heard of the last change" {
  (control, value) = edits[each(0..edits.size)]
  coil: Notches = List<Notch>.filled(each(fewest_cells, most_cells), -4)
  elsewhere = Design { legs: coil, frank: coil, fifi: coil, bean: coil, play: 1 }
  outcomes = [true, false].map(is_heard => {
    tab = open_tab("/", browser: "{is_heard}")
    tab.set_frame_rate(1)
    for step in ["Curl", "Crook", "Undo"] { tab.click(step) }
    tab.store(:local, "design", json.encode(elsewhere), is_heard: is_heard)
    if value is some(text) {
      tab.type(control, text)
    } else if tab.is_enabled(control) {
      tab.click(control)
    }

    tab.stored(:local, "design")
  })

  expect outcomes[0] == outcomes[1]
}

test "the toy can still be changed when nothing can be saved" {
  tab = open_tab("/")
  tab.set_storage_full(true)
  tab.click("Crook")
  expect shifts(tab) == "+6% +6% 0 0 0 0"
  tab.click("Mirror")
  expect shifts(tab) == "−6% −6% 0 0 0 0"
  tab.click("Undo")
  expect shifts(tab) == "+6% +6% 0 0 0 0"
}
