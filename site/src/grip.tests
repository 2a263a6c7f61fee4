// Dragging the pieces on the stage, and leading a dog with the keys.
import test_tabs { BrowserTab, css, wait }
import ./bench { shifts }
import ./drawing { expect_sound, place_of }
import ./gestures {
  body_of, center_of, leash_rivet, left_handle, leg_rivet, point_to, pull, right_handle, ring_of,
}
import ./outings { open_errand }
import ./ruler { FakeRuler, Ruler }
import ./rules/design { Pup }
import ./visits { open_at_rest, open_slowly, open_still, open_tablet }

with test_tabs

test "either handle squeezes inward, and stays where it's let go" {
  set_time_limit(120s)
  tab = open_slowly()
  wait(1s)
  pull(tab, ring_of(left_handle), 60.0)
  tab.pointer_up()
  tab.point_at(css(".scene"), 20.0, 300.0)
  expect tab.value("Squeeze the handles") == "65"

  wait(1s)
  pull(tab, ring_of(right_handle), 30.0)
  expect tab.value("Squeeze the handles") == "45"
  tab.point_at(css(".scene"), 5.0, 300.0)
  expect tab.value("Squeeze the handles") == "100"

  // The drag goes on beyond the edge of the stage.
  tab.point_at(css(".scene"), 1000.0, 300.0)
  expect tab.value("Squeeze the handles") == "0"
  tab.point_at(css(".scene"), 5.0, 300.0)
  expect tab.value("Squeeze the handles") == "100"
}

test "the left handle can be squeezed when he's folded flat, and Fifi stands by it" {
  set_time_limit(120s)
  tab = open_slowly()
  tab.click("Dogs tug")
  tab.click("Fold flat")
  wait(2s)
  pull(tab, ring_of(left_handle), 60.0)
  expect tab.value("Squeeze the handles") == "40"
}

test "a press on any side of either purple ring takes that handle, whichever dog is there" {
  set_time_limit(120s)
  pup = each("frank", "fifi", "bean")
  (handle, inward) = each((left_handle, 1.0), (right_handle, -1.0))
  tab = open_slowly(frame_rate: 10)
  tab.click("Dogs tug")
  tab.click("Fold flat")
  wait(2s)
  ring = ring_of(handle)
  pull(tab, body_of(pup), 0.0)
  point_to(tab, ring)
  wait(2s)
  tab.pointer_up()
  tab.click("Legs")
  wait(1s)
  expect tab.bounding_box(css(".dog.{pup}")).overlaps(tab.bounding_box(css(ring)))

  for (right, down) in [(0.0, -18.0), (-24.0, 0.0), (24.0, 0.0), (0.0, 18.0)] {
    center = center_of(tab, ring)
    tab.point_at(css(".scene"), center.x + right, center.y + down)
    tab.pointer_down()
    tab.point_at(css(".scene"), center.x + right + 15.0 * inward, center.y + down)
    tab.pointer_up()
    expect tab.value("Squeeze the handles") == "10"
    tab.click("Fold flat")
    wait(200ms)
  }
}

// test/mouse.py checks the ring's color here.
test "either handle can be squeezed from just outside its ring" {
  set_time_limit(120s)
  (handle, inward) = each((left_handle, 1.0), (right_handle, -1.0))
  tab = open_at_rest()
  middle = center_of(tab, ring_of(handle))
  tab.point_at(css(".scene"), middle.x, middle.y + 28.0)
  expect tab.count(css(".handle:hover")) == 0
  tab.pointer_down()
  tab.point_at(css(".scene"), middle.x + 15.0 * inward, middle.y + 28.0)
  expect tab.value("Squeeze the handles") == "35"
}

test "a handle is let go when the window loses the focus" {
  set_time_limit(120s)
  tab = open_at_rest()
  start = center_of(tab, ring_of(left_handle))
  pull(tab, ring_of(left_handle), 30.0)
  expect tab.value("Squeeze the handles") == "45"

  // A tab that's hidden loses the focus.
  tab.hide()
  tab.show()
  tab.point_at(css(".scene"), start.x + 60.0, start.y)
  expect tab.value("Squeeze the handles") == "45"
}

test "a second finger on the other handle takes over from the first" {
  set_time_limit(120s)
  tab = open_at_rest(has_touch_screen: true)
  (left, right) = (center_of(tab, ring_of(left_handle)), center_of(tab, ring_of(right_handle)))
  tab.finger_down(css(".scene"), left.x, left.y, finger: 1)
  tab.finger_down(css(".scene"), right.x, right.y, finger: 2)
  tab.finger_move(css(".scene"), left.x + 60.0, left.y, finger: 1)
  expect tab.value("Squeeze the handles") == "25"
  tab.finger_move(css(".scene"), right.x - 30.0, right.y, finger: 2)
  expect tab.value("Squeeze the handles") == "45"
}

test "a touch that's interrupted lets go of the handle" {
  set_time_limit(120s)
  tab = open_tablet()
  wait(1s)
  handle = center_of(tab, ring_of(left_handle))
  tab.finger_down(css(".scene"), handle.x, handle.y)
  tab.finger_move(css(".scene"), handle.x + 30.0, handle.y)
  tab.cancel_touch()
  tab.finger_down(css(".scene"), 30.0, 200.0)
  tab.finger_move(css(".scene"), 200.0, 200.0)
  expect tab.value("Squeeze the handles") == "45"
}

test "a rivet is dragged across its cell, and each drag is one step to undo" {
  set_time_limit(120s)
  tab = open_slowly()
  tab.click("Fifi")
  wait(1s)
  start = center_of(tab, leg_rivet(2))
  pull(tab, leg_rivet(2), 21.0)
  expect tab.value("Rivet 2") == "3" and tab.texts(css("#cell-count")) == ["6 cells"]
  tab.point_at(css(".scene"), start.x - 200.0, start.y)
  tab.pointer_up()
  expect tab.value("Rivet 2") == "-12"

  wait(1s)
  pull(tab, leg_rivet(2), 14.0)
  tab.pointer_up()
  expect tab.value("Rivet 2") == "-10"
  tab.click("Undo")
  expect tab.value("Rivet 2") == "-12"
  tab.click("Undo")
  expect tab.value("Rivet 2") == "0" and tab.is_disabled("Undo")
}

test "a rivet that's dragged out and back changes nothing, so what was undone can still be redone" {
  set_time_limit(120s)
  tab = open_slowly()
  tab.click("Curl")
  tab.click("Undo")
  wait(1s)
  start = center_of(tab, leg_rivet(2))
  pull(tab, leg_rivet(2), 21.0)
  expect tab.value("Rivet 2") == "3"
  tab.point_at(css(".scene"), start.x, start.y)
  tab.pointer_up()
  expect tab.value("Rivet 2") == "0" and tab.is_disabled("Undo") and tab.is_enabled("Redo")
}

test "a rivet whose cell is undone in the middle of a drag changes nothing more" {
  set_time_limit(120s)
  tab = open_slowly()
  tab.click("Add a cell")
  wait(1s)
  pull(tab, leg_rivet(7), 0.0)
  tab.press("ctrl+z")
  tab.point_at(css(".scene"), 20.0, 300.0)
  tab.pointer_up()
  expect tab.texts(css(".notch")) == ["+2%", "0", "0", "−1%", "0", "0"] and tab.is_enabled("Redo")
}

test "a rivet that's undone while it's held, and let go off the stage, doesn't follow the mouse" {
  set_time_limit(120s)
  tab = open_slowly()
  tab.click("Add a cell")
  wait(1s)
  pull(tab, leg_rivet(7), 0.0)
  tab.press("ctrl+z")
  wait(100ms)
  tab.point_at(css(".scene"), 1000.0, 30.0)
  tab.pointer_up()
  tab.press("ctrl+shift+z")
  tab.point_at(css(".scene"), 20.0, 300.0)
  expect tab.value("Rivet 7") == "0"
}

test "once the button is up nothing follows the mouse, whatever became of the piece meanwhile" {
  set_time_limit(120s)
  tab = open_slowly(frame_rate: 10)
  tab.click("Dogs tug")
  tab.click("Frank")
  wait(1s)
  (piece, mishap) = each(
    (leg_rivet(6), "cells removed"),
    (leash_rivet(6), "cells removed"),
    (leash_rivet(6), "part changed"),
    (ring_of(left_handle), "cells removed"),
  )
  pull(tab, piece, 0.0)
  if each(false, true) { tab.point_at(css(".scene"), 1000.0, 40.0) }
  if mishap == "part changed" {
    tab.press_in("Frank", "right")
  } else {
    tab.store(:local, "design", `{"legs":[0,0],"frank":[0,0]}`)
  }

  wait(200ms)
  tab.point_at(css(".scene"), 1000.0, 30.0)
  tab.pointer_up()

  tab.store(:local, "design", "\{}")
  handles = tab.value("Squeeze the handles")
  for (x, y) in [(20.0, 300.0), (800.0, 500.0)] {
    tab.point_at(css(".scene"), x, y)
    expect tab.stored(:local, "design") == "\{}" and tab.value("Squeeze the handles") == handles
  }
}

test "an errand's rivet that's still held as I leave doesn't move one of mine" {
  set_time_limit(120s)
  tab = open_errand(1)
  tab.type("Squeeze the handles", "25")
  wait(1s)
  pull(tab, leg_rivet(2), 21.0)
  expect tab.value("Rivet 2") == "3"
  tab.press_in("Leave errand", "enter")
  tab.point_at(css(".scene"), 20.0, 300.0)
  tab.pointer_up()
  expect shifts(tab) == "+2% 0 0 −1% 0 0" and tab.stored(:local, "design") is none
}

test "a dog can be pulled until his leash stops, and drops when he's let go" {
  set_time_limit(120s)
  tab = open_slowly()
  tab.click("Dogs tug")
  wait(1s)
  pull(tab, body_of("bean"), 0.0, down: -150.0)
  wait(1s)
  expect place_of(tab, ".dog.bean").y > 150.0 and tab.texts(css("#cell-count")) == ["8 cells"]

  tab.point_at(css(".scene"), 5.0, 400.0)
  wait(1s)
  expect tab.count(css("#bean .stopped")) == 1
  expect_sound(tab, "bean", 50.0)

  tab.pointer_up()
  wait(2s)
  expect place_of(tab, ".dog.bean").y == 56.0
}

test "a dog can be lifted with the keyboard, and drops when he's let go" with Ruler = FakeRuler {} {
  tab = open_slowly()
  tab.click("Dogs tug")
  tab.focus(css(".dog.frank"))
  for _ in 0..5 {
    tab.press("up")
    wait(200ms)
  }

  wait(1s)
  expect place_of(tab, ".dog.frank").y > 150.0
  tab.press("escape")
  wait(2s)
  expect place_of(tab, ".dog.frank").y == 56.0
}

test "Tab reaches a control for everything that can be dragged, and the arrow keys move it"
    with Ruler = FakeRuler {} {
  set_time_limit(120s)
  tab = open_still()
  tab.click("Fold flat")
  wait(2s)
  expect tab.count(css("#stage :not(.margin) > :is(.target, .surround)"))
    == tab.count(css(".handle, .pin, .dog"))

  sliders =
    ["Squeeze the handles"] + List.filled_by(tab.count(css(".pin")), cell => "Rivet {cell + 1}")
  for slider in sliders {
    tab_to(tab, slider)
    before = tab.value(slider)
    tab.press("right")
    expect tab.value(slider) != before
  }

  for pup in Pup.all {
    dog = ".dog.{pup.name}"
    tab_to(tab, css(dog))
    for (key, x, y) in [
      ("up", 0.0, 1.0), ("left", -1.0, 0.0), ("right", 1.0, 0.0), ("down", 0.0, -1.0),
    ] {
      before = place_of(tab, dog)
      tab.press(key)
      wait(500ms)
      after = place_of(tab, dog)
      expect (after.x - before.x) * x + (after.y - before.y) * y > 20.0
    }

    // He's let go when the focus moves on.
    tab.press("up")
    wait(500ms)
    tab.press("tab")
    wait(1s)
    expect place_of(tab, dog).y == 56.0
  }
}

fn tab_to(tab: BrowserTab, target: Str) {
  for _ in 0..50 {
    if tab.is_focused(target) { return }
    tab.press("tab")
  }

  panic("Tab never reaches {target}")
}
