// Picking a cell by its rivet on the stage, which takes the real ruler.
import test_tabs { BrowserTab, css, wait }
import ./bench { expect_none_picked, expect_picked, row, shifts, shoot_up }
import ./drawing { picked_strips }
import ./gestures { center_of, leash_rivet, leg_rivet, middle_of, point_away, point_to, pull }
import ./outings { open_bent_errand }
import ./visits { open_at_rest, open_still, open_tablet }

with test_tabs

test "pointing at a rivet comes before the focus" {
  set_time_limit(120s)
  tab = open_bent_errand()
  shoot_up(tab)
  point_away(tab)
  tab.press_in("Rivet 8", "tab")
  expect_picked(tab, 7)
  point_to(tab, leg_rivet(4))
  expect_picked(tab, 4)
  point_away(tab)
  expect_picked(tab, 7)
}

test "a rivet that moves from under the pointer stops being picked" {
  set_time_limit(120s)
  tab = open_bent_errand()
  shoot_up(tab)
  point_to(tab, leg_rivet(9))
  expect_picked(tab, 9)
  tab.press_in("Squeeze the handles", "home")
  wait(1s)
  expect_none_picked(tab)
}

test "a rivet's cell stays picked while it's dragged, wherever the pointer and the focus go" {
  set_time_limit(120s)
  tab = open_bent_errand()
  shoot_up(tab)
  pull(tab, leg_rivet(4), 14.0)
  tab.focus("Rivet 9")
  tab.point_at("Rivet 6", 20.0, 8.0)
  wait(200ms)
  expect_picked(tab, 4)
  tab.pointer_up()
  wait(100ms)
  expect_picked(tab, 6)
  point_away(tab)
  expect_picked(tab, 9)
}

test "only a rivet of the linkage that's on the workbench picks a cell" {
  set_time_limit(120s)
  tab = open_still()
  tab.click("Frank")
  wait(2s)
  point_to(tab, leash_rivet(5))
  expect_picked(tab, 5, id: "frank")
  point_to(tab, leg_rivet(3))
  expect_none_picked(tab)
  tab.press_in("Frank", "left")
  expect_picked(tab, 3)
  tab.press("right")
  expect_none_picked(tab)
}

// The rivets that show their arrows have to be just this one.
fn expect_arrows_on(tab: BrowserTab, rivet: Str) {
  [arrows] = tab.bounding_boxes(css(".arrows")) else panic("one rivet should have arrows")
  expect middle_of(arrows).distance_to(middle_of(tab.bounding_box(css(rivet)))) < 1.0
}

test "a rivet shows its arrows when it's pointed at, and keeps them and the pick while it's held" {
  set_time_limit(120s)
  tab = open_at_rest()
  tab.click("Frank")
  point_to(tab, leg_rivet(3))
  expect_arrows_on(tab, leg_rivet(3))
  expect_none_picked(tab)

  tab.pointer_down()
  expect tab.is_visible("Rivets in his legs")
  expect_picked(tab, 3)

  tab.point_at(css(".scene"), center_of(tab, leg_rivet(3)).x, center_of(tab, leg_rivet(5)).y)
  wait(200ms)
  expect_arrows_on(tab, leg_rivet(3))
  expect_picked(tab, 3)
  expect shifts(tab) == "+2% 0 0 −1% 0 0"
}

test "a leash's cell stops being picked when it leaves the workbench, even if its rivet is held" {
  set_time_limit(120s)
  tab = open_still()
  tab.click("Frank")
  wait(2s)
  point_to(tab, leash_rivet(5))
  if each(false, true) { tab.pointer_down() }
  expect_picked(tab, 5, id: "frank")
  tab.press_in("Frank", each("left", "right"))
  expect_none_picked(tab)
}

test "a rivet that was removed from under the pointer isn't picked when it comes back" {
  set_time_limit(120s)
  tab = open_still()
  tab.click("Add a cell")
  wait(2s)
  point_to(tab, leg_rivet(7))
  expect_picked(tab, 7)
  tab.press("ctrl+z")
  expect_none_picked(tab)
  wait(200ms)
  point_away(tab)
  tab.press("ctrl+shift+z")
  wait(200ms)
  expect_none_picked(tab)
}

test "when a finger brings another linkage, a cell is picked only if its slider has the focus" {
  set_time_limit(120s)
  tab = open_still()
  tab.click("Frank")
  point_away(tab)
  wait(1s)
  tab.focus("Rivet {each(1, 6, 9)}")
  rivet = center_of(tab, leg_rivet(4))
  tab.finger_down(css(".scene"), rivet.x, rivet.y)
  tab.finger_move(css(".scene"), rivet.x + 30.0, rivet.y)
  expect_picked(tab, 4)
  tab.finger_up()
  wait(200ms)
  expect tab.texts(css("li.picked .cell")) == tab.texts(css("li:focus-within .cell"))
  tab.focus("Shoot up")
  expect_none_picked(tab)
}

test "of several fingers, one that drags comes first, and each that lifts leaves the rest" {
  set_time_limit(120s)
  tab = open_tablet(frame_rate: 10)
  tab.type("Loosen every rivet", "0")
  wait(2s)
  tab.finger_down(row(2), 5.0, 5.0, finger: 1)
  expect_picked(tab, 2)
  rivet = center_of(tab, leg_rivet(5))
  tab.finger_down(css(".scene"), rivet.x, rivet.y, finger: 2)
  tab.finger_down(row(3), 5.0, 5.0, finger: 3)
  expect_picked(tab, 5)
  tab.finger_up(finger: 2)
  expect_picked(tab, 3)
  tab.finger_up(finger: 3)
  expect_picked(tab, 2)

  slider = tab.bounding_box("Rivet 4")
  tab.finger_down("Rivet 4", slider.width / 2.0, slider.height / 2.0, finger: 2)
  tab.finger_down(row(3), 5.0, 5.0, finger: 3)
  tab.finger_up(finger: 1)
  expect_picked(tab, 4)
  tab.cancel_touch()
  tab.focus("Shoot up")
  expect_none_picked(tab)
}

test "a press goes through the number and the paint, to a dog, a handle or a rivet" {
  set_time_limit(120s)
  tab = open_still()
  tab.click("Frank")
  point_away(tab)
  wait(2s)

  // The end of his leash is over his back.
  tab.focus("Rivet 14")
  over = picked_strips(tab)[0].to
  tab.point_at(css("#stage"), over.x, -over.y)
  expect tab.count(css("#picked:hover")) == 0
  tab.pointer_down()
  tab.point_at(css("#stage"), over.x - 20.0, -over.y)
  wait(100ms)
  expect tab.count(css(".dog.frank.tugging")) == 1
  tab.pointer_up()
  tab.click("Legs")
  tab.click("Fold flat")
  wait(2s)
  for number in 1..=6 {
    tab.focus("Rivet {number}")
    point_to(tab, "#number circle")
    expect tab.count(css("#stage:hover")) == 1 and tab.count(css(".tag:hover")) == 0
    expect_picked(tab, number)
  }

  tab.focus("Rivet 2")
  pull(tab, leg_rivet(2), 21.0)
  expect tab.value("Rivet 2") == "3"
}
