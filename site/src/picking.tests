// Picking a cell by its row, its slider or its rivet.
import test_tabs { BoundingBox, BrowserTab, css, wait }
import ./bench { fold_flat, row, shifts, shoot_up }
import ./drawing {
  close_up_strips, crossing_angles, drawn_notches, expect_sound, picked_strips, strips,
}
import ./gestures { center_of, leash_rivet, leg_rivet, middle_of, point_away, point_to, pull }
import ./outings { commentary, open_bent_errand }
import ./ruler { FakeRuler, Ruler }
import ./visits { open_at_rest, open_slowly, open_snug, open_still, open_tablet }

with test_tabs, Ruler = FakeRuler {}

fn close_up(tab: BrowserTab) -> Text { tab.texts(css(".close-up :is(h2, dd)")).join(" | ") }

// The stage, the rows and the close-up have to show just this cell of the linkage with this id.
fn expect_picked(tab: BrowserTab, number: Int, id: Str = "legs") {
  expect tab.texts(css("li.picked .cell")) == ["{number}"]
  expect tab.texts(css(".close-up.picked h2")) == ["Cell {number}"]
  (lines, enlarged) = (strips(tab, id), close_up_strips(tab))
  expect picked_strips(tab) == [lines[number - 1], lines[lines.size / 2 + number - 1]]
  expect tab.texts(css("#number")) == ["{number}"]
  expect drawn_notches(enlarged)[0].is_near(drawn_notches(lines)[number - 1], 0.3)
  expect crossing_angles(enlarged)[0].is_near(crossing_angles(lines)[number - 1], 0.1)
}

fn expect_none_picked(tab: BrowserTab) {
  expect tab.count(css(".picked, .rim, .tag")) == 0 and close_up(tab).starts_with("Tightest: cell")
}

test "pointing at a row picks its cell, and pointing away leaves the page as it was" {
  tab = open_bent_errand()
  shoot_up(tab)
  wait(5s)
  before = tab.screen()
  tab.hover(row(4))
  expect_picked(tab, 4)
  expect close_up(tab) == "Cell 4 | 45.0 and 55.0 mm | 29° counterclockwise | 42°, stops at 37°"
  point_away(tab)
  expect_none_picked(tab)
  expect tab.screen() == before
}

test "the picked cell's close-up follows the squeeze" {
  tab = open_bent_errand()
  shoot_up(tab)
  tab.hover(row(4))
  for _ in 0..50 { tab.press_in("Squeeze the handles", "left") }
  wait(1s)
  expect_picked(tab, 4)
  expect close_up(tab) == "Cell 4 | 45.0 and 55.0 mm | 13° counterclockwise | 81°, stops at 37°"
  tab.press("home")
  wait(1s)
  expect_picked(tab, 4)
  expect close_up(tab) == "Cell 4 | 45.0 and 55.0 mm | 1° counterclockwise | 168°, stops at 37°"
}

test "the picked cell's close-up follows the sway" {
  tab = open_slowly()
  tab.type("Loosen every rivet", "15")
  shoot_up(tab)
  tab.hover(row(2))
  var seen = Set<Text>()
  for _ in 0..8 {
    wait(250ms)
    expect_picked(tab, 2)
    expect_sound(tab, "legs", 100.0)
    seen.add(close_up(tab))
  }

  expect seen.size > 3
}

test "a picked cell that ties with the tightest is at its limit too" {
  tab = open_bent_errand()
  tab.type("Rivet 4", "-10")
  shoot_up(tab)
  for number in [4, 11] {
    tab.hover(row(number))
    expect_picked(tab, number)
    expect close_up(tab).ends_with("37°, at its limit") and tab.count(css("li.stopped")) == 1
  }
}

test "the tightest cell keeps a rim while it's picked, in gold or in red" {
  tab = open_bent_errand()
  shoot_up(tab)
  tab.hover(row(11))
  expect tab.count(css(".rim")) == 1 and tab.count(css(".rim.stopped, li.picked.stopped")) == 2
  fold_flat(tab)
  tab.hover(row(11))
  expect tab.count(css(".rim, li.picked.tightest")) == 2 and tab.count(css(".stopped")) == 0
  tab.hover(row(10))
  expect tab.count(css(".rim, li.picked.tightest")) == 0
}

test "a highlight keeps a rim when the picked cell of another leash hangs right over it" {
  set_time_limit(120s)
  tab = open_slowly()
  tab.store(:local, "design", `{"frank":[0,0,0,1],"bean":[0,0,0,0],"play":0}`)
  tab.click("Dogs tug")
  tab.click("Frank")
  tab.click("Shoot up")
  wait(20s)
  tab.hover(row(2))
  expect tab.count(css(".rim")) == 0
  tab.hover(row(1))
  expect tab.count(css(".rim.stopped")) == 1
}

test "the focus picks a cell unless the pointer is on another row" {
  tab = open_bent_errand()
  shoot_up(tab)
  tab.press_in("Rivet 8", "tab")
  expect_picked(tab, 7)
  expect close_up(tab) == "Cell 7 | 50.0 and 50.0 mm | none | 43°, stops at 37°"
  tab.hover(row(4))
  tab.press("tab")
  expect_picked(tab, 4)
  point_away(tab)
  expect_picked(tab, 6)
  tab.focus("Shoot up")
  expect_none_picked(tab)
}

fn everything_saved(tab: BrowserTab) -> List<(Text, Text?)> {
  tab.stored_keys(:local).map(key => (key, tab.stored(:local, key)))
}

test "picking ends no run, saves nothing, and is no step of Undo" {
  tab = open_bent_errand()
  tab.type("Squeeze the handles", "50")
  wait(3s)
  (saved, legs) = (everything_saved(tab), strips(tab, "legs"))
  for number in [2, 4, 7] {
    tab.hover(row(number))
    tab.focus("Rivet {number + 1}")
    wait(200ms)
    expect_picked(tab, number)
    expect commentary(tab) == "1 of 2 balls fetched" and everything_saved(tab) == saved
    expect strips(tab, "legs") == legs
  }

  tab.click("Undo")
  expect shifts(tab) == "0 0 0 0 0 0 0 0 0 0 −5% 0 0 0"
}

test "a row picks a cell of each leash, counting from the hand" {
  tab = open_snug()
  (title, id) = each(("Frank", "frank"), ("Fifi", "fifi"), ("Bean", "bean"))
  tab.click(title)
  wait(1s)
  tab.hover(row(5))
  expect_picked(tab, 5, id: id)
  expect close_up(tab).starts_with("Cell 5 | 25.0 and 25.0 mm | none | ")
}

test "a cell that's removed stops being picked, and isn't picked again when it comes back" {
  tab = open_slowly()
  tab.click("Add a cell")
  point_away(tab)
  tab.press("tab")

  // The toy only gets the cell at the next frame.
  expect tab.is_focused("Rivet 7")
  expect_none_picked(tab)
  wait(100ms)
  expect_picked(tab, 7)

  tab.press("ctrl+z")
  expect tab.texts(css("#cell-count")) == ["6 cells"]
  expect_none_picked(tab)
  wait(100ms)
  tab.press("ctrl+shift+z")
  wait(100ms)
  expect tab.texts(css("#cell-count")) == ["7 cells"]
  expect_none_picked(tab)
}

type Move = point(Number) | focus(Number) | away | lengthen | shorten | next_part | frame
type Number = Int where 1 <= it <= 8
type Moves = List<Move> where it.size <= 10

test "after any move or frame, the stage, the row and the close-up agree" (moves: Moves) {
  set_time_limit(120s)
  tab = open_slowly(frame_rate: 1)
  for move in moves {
    match move {
      :point(number) => if tab.count(row(number)) == 1 { tab.hover(row(number)) }
      :focus(number) => if tab.count(row(number)) == 1 { tab.focus("Rivet {number}") }
      :away => point_away(tab)
      :lengthen => tab.store(:local, "design", `{"legs":[0,1,2,3,4,5,6,7]}`)
      :shorten => tab.store(:local, "design", `{"legs":[0,3],"frank":[1,2,3]}`)
      :next_part => tab.press_in(css("[aria-selected=true]"), "right")
      :frame => wait(1s)
    }

    part = tab.texts(css("[aria-selected=true]"))[0].lower_ascii()
    match tab.texts(css("#number")).first().map(it => it.to_int()) {
      some(some(number)) => expect_picked(tab, number, id: part)
      else => expect_none_picked(tab)
    }
  }
}

test "pointing at a rivet comes before the focus" {
  set_time_limit(120s)
  tab = open_bent_errand()
  shoot_up(tab)
  point_away(tab)
  tab.press_in("Rivet 8", "tab")
  expect_picked(tab, 7)
  point_to(tab, leg_rivet(4))
  expect_picked(tab, 4)
  point_away(tab)
  expect_picked(tab, 7)
}

test "a rivet that moves from under the pointer stops being picked" {
  set_time_limit(120s)
  tab = open_bent_errand()
  shoot_up(tab)
  point_to(tab, leg_rivet(9))
  expect_picked(tab, 9)
  tab.press_in("Squeeze the handles", "home")
  wait(1s)
  expect_none_picked(tab)
}

test "a slider's cell stays picked while it's dragged over other rows, which is one step of Undo" {
  set_time_limit(120s)
  tab = open_bent_errand()
  shoot_up(tab)

  // The thumb is 16 pixels wide, and has 24 notches to go.
  slider = tab.bounding_box("Rivet 4")
  notch = (slider.width - 16.0) / 24.0
  tab.point_at("Rivet 4", 8.0 + 7.0 * notch, slider.height / 2.0)
  tab.pointer_down()
  tab.point_at("Rivet 6", 8.0 + 8.0 * notch, slider.height / 2.0)
  expect_picked(tab, 4)
  tab.point_at("Rivet 6", 8.0 + 9.0 * notch, slider.height / 2.0)
  expect tab.value("Rivet 4") == "-3" and tab.value("Rivet 6") == "0"

  // It's the drag that keeps it picked, and not the focus.
  tab.fire_event("Rivet 4", "blur")
  wait(200ms)
  expect_picked(tab, 4)
  tab.pointer_up()
  wait(100ms)
  expect_picked(tab, 6)
  tab.click("Undo")
  expect tab.value("Rivet 4") == "-5"
}

test "a slider's drag ends wherever it's let go, even if it began on the slot" {
  set_time_limit(120s)
  tab = open_bent_errand()
  wait(100ms)
  tab.point_at("Rivet 4", 150.0, 9.0)
  tab.pointer_down()
  tab.point_at(css(".scene"), 20.0, 20.0)
  expect_picked(tab, 4)
  tab.pointer_up()
  tab.focus("Shoot up")
  expect_none_picked(tab)
}

test "a rivet's cell stays picked while it's dragged, wherever the pointer and the focus go" {
  set_time_limit(120s)
  tab = open_bent_errand()
  shoot_up(tab)
  pull(tab, leg_rivet(4), 14.0)
  tab.focus("Rivet 9")
  tab.point_at("Rivet 6", 20.0, 8.0)
  wait(200ms)
  expect_picked(tab, 4)
  tab.pointer_up()
  wait(100ms)
  expect_picked(tab, 6)
  point_away(tab)
  expect_picked(tab, 9)
}

test "only a rivet of the linkage that's on the workbench picks a cell" {
  set_time_limit(120s)
  tab = open_still()
  tab.click("Frank")
  wait(2s)
  point_to(tab, leash_rivet(5))
  expect_picked(tab, 5, id: "frank")
  point_to(tab, leg_rivet(3))
  expect_none_picked(tab)
  tab.press_in("Frank", "left")
  expect_picked(tab, 3)
  tab.press("right")
  expect_none_picked(tab)
}

// The rivets that show their arrows have to be just this one.
fn expect_arrows_on(tab: BrowserTab, rivet: Str) {
  [arrows] = tab.bounding_boxes(css(".arrows")) else panic("one rivet should have arrows")
  expect middle_of(arrows).distance_to(middle_of(tab.bounding_box(css(rivet)))) < 1.0
}

test "a rivet shows its arrows when it's pointed at, and keeps them and the pick while it's held" {
  set_time_limit(120s)
  tab = open_at_rest()
  tab.click("Frank")
  point_to(tab, leg_rivet(3))
  expect_arrows_on(tab, leg_rivet(3))
  expect_none_picked(tab)

  tab.pointer_down()
  expect tab.is_visible("Rivets in his legs")
  expect_picked(tab, 3)

  tab.point_at(css(".scene"), center_of(tab, leg_rivet(3)).x, center_of(tab, leg_rivet(5)).y)
  wait(200ms)
  expect_arrows_on(tab, leg_rivet(3))
  expect_picked(tab, 3)
  expect shifts(tab) == "+2% 0 0 −1% 0 0"
}

test "a leash's cell stops being picked when it leaves the workbench, even if its rivet is held" {
  set_time_limit(120s)
  tab = open_still()
  tab.click("Frank")
  wait(2s)
  point_to(tab, leash_rivet(5))
  if each(false, true) { tab.pointer_down() }
  expect_picked(tab, 5, id: "frank")
  tab.press_in("Frank", each("left", "right"))
  expect_none_picked(tab)
}

test "a rivet that was removed from under the pointer isn't picked when it comes back" {
  set_time_limit(120s)
  tab = open_still()
  tab.click("Add a cell")
  wait(2s)
  point_to(tab, leg_rivet(7))
  expect_picked(tab, 7)
  tab.press("ctrl+z")
  expect_none_picked(tab)
  wait(200ms)
  point_away(tab)
  tab.press("ctrl+shift+z")
  wait(200ms)
  expect_none_picked(tab)
}

// The legs' rows run the other way from a leash's, and a new leg cell's row goes on top.
test "when the rows change places under the pointer, it picks the one that it's now over" {
  set_time_limit(120s)
  tab = open_still()
  (control, number, key) = each(
    ("Frank", 1, "left"),
    ("Frank", 6, "left"),
    ("Frank", 9, "left"),
    ("Frank", 2, "right"),
    ("Add a cell", 3, "enter"),
    ("Add a cell", 7, "ctrl+z"),
  )
  tab.click(control)
  wait(200ms)
  tab.hover(row(number))
  expect tab.bounding_box(css("li.picked")).height > 0.0
  tab.press(key)
  wait(200ms)
  expect tab.texts(css("li.picked .cell")) == tab.texts(css("li:hover .cell"))
  point_away(tab)
  expect_none_picked(tab)
}

test "when a finger brings another linkage, a cell is picked only if its slider has the focus" {
  set_time_limit(120s)
  tab = open_still()
  tab.click("Frank")
  point_away(tab)
  wait(1s)
  tab.focus("Rivet {each(1, 6, 9)}")
  rivet = center_of(tab, leg_rivet(4))
  tab.finger_down(css(".scene"), rivet.x, rivet.y)
  tab.finger_move(css(".scene"), rivet.x + 30.0, rivet.y)
  expect_picked(tab, 4)
  tab.finger_up()
  wait(200ms)
  expect tab.texts(css("li.picked .cell")) == tab.texts(css("li:focus-within .cell"))
  tab.focus("Shoot up")
  expect_none_picked(tab)
}

test "of several fingers, one that drags comes first, and each that lifts leaves the rest" {
  set_time_limit(120s)
  tab = open_tablet(frame_rate: 10)
  tab.type("Loosen every rivet", "0")
  wait(2s)
  tab.finger_down(row(2), 5.0, 5.0, finger: 1)
  expect_picked(tab, 2)
  rivet = center_of(tab, leg_rivet(5))
  tab.finger_down(css(".scene"), rivet.x, rivet.y, finger: 2)
  tab.finger_down(row(3), 5.0, 5.0, finger: 3)
  expect_picked(tab, 5)
  tab.finger_up(finger: 2)
  expect_picked(tab, 3)
  tab.finger_up(finger: 3)
  expect_picked(tab, 2)

  slider = tab.bounding_box("Rivet 4")
  tab.finger_down("Rivet 4", slider.width / 2.0, slider.height / 2.0, finger: 2)
  tab.finger_down(row(3), 5.0, 5.0, finger: 3)
  tab.finger_up(finger: 1)
  expect_picked(tab, 4)
  tab.cancel_touch()
  tab.focus("Shoot up")
  expect_none_picked(tab)
}

test "a press goes through the number and the paint, to a dog, a handle or a rivet" {
  set_time_limit(120s)
  tab = open_still()
  tab.click("Frank")
  point_away(tab)
  wait(2s)

  // The end of his leash is over his back.
  tab.focus("Rivet 14")
  over = picked_strips(tab)[0].to
  tab.point_at(css("#stage"), over.x, -over.y)
  expect tab.count(css("#picked:hover")) == 0
  tab.pointer_down()
  tab.point_at(css("#stage"), over.x - 20.0, -over.y)
  wait(100ms)
  expect tab.count(css(".dog.frank.tugging")) == 1
  tab.pointer_up()
  tab.click("Legs")
  tab.click("Fold flat")
  wait(2s)
  for number in 1..=6 {
    tab.focus("Rivet {number}")
    point_to(tab, "#number circle")
    expect tab.count(css("#stage:hover")) == 1 and tab.count(css(".tag:hover")) == 0
    expect_picked(tab, number)
  }

  tab.focus("Rivet 2")
  pull(tab, leg_rivet(2), 21.0)
  expect tab.value("Rivet 2") == "3"
}

// Pointing may scroll the page, so places are measured from the title.
fn layout(tab: BrowserTab) -> List<BoundingBox> {
  title = tab.bounding_box(css("h1"))
  parts = ".toy, .extras, .stunts, .part, footer, .cells li > *, .close-up, .close-up > *"
  tab.bounding_boxes(css(parts)).map(box => BoundingBox { ..box, y: box.y - title.y })
}

test "at 1366 by 768, no row moves while a cell is picked and he folds flat" {
  set_time_limit(120s)
  tab = open_bent_errand()
  tab.resize(1366, 768)
  shoot_up(tab)
  before = tab.bounding_boxes(css(".part, .cells li, .close-up"))
  tab.hover(row(4))
  tab.press_in("Squeeze the handles", "home")
  wait(1s)
  expect_picked(tab, 4)
  expect tab.bounding_boxes(css(".part, .cells li, .close-up")) == before
  (panel, boxes) = (before[0], before[1..])
  expect boxes.size == 15 and panel.y + panel.height <= 768.0
  expect boxes.all(box => panel.y <= box.y and box.y + box.height <= panel.y + panel.height)
}

test "nothing shifts or changes size when a cell is picked, in any window" {
  set_time_limit(120s)
  tab = open_bent_errand()
  shoot_up(tab)
  tab.set_frame_rate(4)
  for (width, height) in [(1366, 768), (800, 390), (390, 800), (340, 640), (320, 640)] {
    tab.resize(width, height)
    point_away(tab)
    expect_none_picked(tab)
    before = layout(tab)
    for number in [4, 7, 11] {
      tab.hover(row(number))
      expect_picked(tab, number)
      expect layout(tab) == before and not tab.overflows_horizontally(css("html, .part, .close-up"))
      (words, frame) = (tab.bounding_box(css(".over")), tab.bounding_box(css(".close-up")))
      expect frame.y <= words.y and words.y + words.height <= frame.y + frame.height
    }
  }
}
