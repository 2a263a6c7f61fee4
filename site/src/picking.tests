// Picking a cell by its row or its slider.
import test_tabs { BoundingBox, BrowserTab, css, wait }
import ./bench { close_up, expect_none_picked, expect_picked, fold_flat, row, shifts, shoot_up }
import ./drawing { expect_sound, strips }
import ./gestures { point_away }
import ./outings { commentary, open_bent_errand }
import ./ruler { FakeRuler, Ruler }
import ./visits { open_slowly, open_snug, open_still }

with test_tabs, Ruler = FakeRuler {}

test "pointing at a row picks its cell, and pointing away leaves the page as it was" {
  tab = open_bent_errand()
  shoot_up(tab)
  wait(5s)
  before = tab.screen()
  tab.hover(row(4))
  expect_picked(tab, 4)
  expect close_up(tab) == "Cell 4 | 45.0 and 55.0 mm | 29° counterclockwise | 42°, stops at 37°"
  point_away(tab)
  expect_none_picked(tab)
  expect tab.screen() == before
}

test "the picked cell's close-up follows the squeeze" {
  tab = open_bent_errand()
  shoot_up(tab)
  tab.hover(row(4))
  for _ in 0..50 { tab.press_in("Squeeze the handles", "left") }
  wait(1s)
  expect_picked(tab, 4)
  expect close_up(tab) == "Cell 4 | 45.0 and 55.0 mm | 13° counterclockwise | 81°, stops at 37°"
  tab.press("home")
  wait(1s)
  expect_picked(tab, 4)
  expect close_up(tab) == "Cell 4 | 45.0 and 55.0 mm | 1° counterclockwise | 168°, stops at 37°"
}

test "the picked cell's close-up follows the sway" {
  tab = open_slowly()
  tab.type("Loosen every rivet", "15")
  shoot_up(tab)
  tab.hover(row(2))
  var seen = Set<Text>()
  for _ in 0..8 {
    wait(250ms)
    expect_picked(tab, 2)
    expect_sound(tab, "legs", 100.0)
    seen.add(close_up(tab))
  }

  expect seen.size > 3
}

test "a picked cell that ties with the tightest is at its limit too" {
  tab = open_bent_errand()
  tab.type("Rivet 4", "-10")
  shoot_up(tab)
  for number in [4, 11] {
    tab.hover(row(number))
    expect_picked(tab, number)
    expect close_up(tab).ends_with("37°, at its limit") and tab.count(css("li.stopped")) == 1
  }
}

test "the tightest cell keeps a rim while it's picked, in gold or in red" {
  tab = open_bent_errand()
  shoot_up(tab)
  tab.hover(row(11))
  expect tab.count(css(".rim")) == 1 and tab.count(css(".rim.stopped, li.picked.stopped")) == 2
  fold_flat(tab)
  tab.hover(row(11))
  expect tab.count(css(".rim, li.picked.tightest")) == 2 and tab.count(css(".stopped")) == 0
  tab.hover(row(10))
  expect tab.count(css(".rim, li.picked.tightest")) == 0
}

test "a highlight keeps a rim when the picked cell of another leash hangs right over it" {
  set_time_limit(120s)
  tab = open_slowly()
  tab.store(:local, "design", `{"frank":[0,0,0,1],"bean":[0,0,0,0],"play":0}`)
  tab.click("Dogs tug")
  tab.click("Frank")
  tab.click("Shoot up")
  wait(20s)
  tab.hover(row(2))
  expect tab.count(css(".rim")) == 0
  tab.hover(row(1))
  expect tab.count(css(".rim.stopped")) == 1
}

test "the focus picks a cell unless the pointer is on another row" {
  tab = open_bent_errand()
  shoot_up(tab)
  tab.press_in("Rivet 8", "tab")
  expect_picked(tab, 7)
  expect close_up(tab) == "Cell 7 | 50.0 and 50.0 mm | none | 43°, stops at 37°"
  tab.hover(row(4))
  tab.press("tab")
  expect_picked(tab, 4)
  point_away(tab)
  expect_picked(tab, 6)
  tab.focus("Shoot up")
  expect_none_picked(tab)
}

fn everything_saved(tab: BrowserTab) -> List<(Text, Text?)> {
  tab.stored_keys(:local).map(key => (key, tab.stored(:local, key)))
}

test "picking ends no run, saves nothing, and is no step of Undo" {
  tab = open_bent_errand()
  tab.type("Squeeze the handles", "50")
  wait(3s)
  (saved, legs) = (everything_saved(tab), strips(tab, "legs"))
  for number in [2, 4, 7] {
    tab.hover(row(number))
    tab.focus("Rivet {number + 1}")
    wait(200ms)
    expect_picked(tab, number)
    expect commentary(tab) == "1 of 2 balls fetched" and everything_saved(tab) == saved
    expect strips(tab, "legs") == legs
  }

  tab.click("Undo")
  expect shifts(tab) == "0 0 0 0 0 0 0 0 0 0 −5% 0 0 0"
}

test "a row picks a cell of each leash, counting from the hand" {
  tab = open_snug()
  (title, id) = each(("Frank", "frank"), ("Fifi", "fifi"), ("Bean", "bean"))
  tab.click(title)
  wait(1s)
  tab.hover(row(5))
  expect_picked(tab, 5, id: id)
  expect close_up(tab).starts_with("Cell 5 | 25.0 and 25.0 mm | none | ")
}

test "a cell that's removed stops being picked, and isn't picked again when it comes back" {
  tab = open_slowly()
  tab.click("Add a cell")
  point_away(tab)
  tab.press("tab")

  // The toy only gets the cell at the next frame.
  expect tab.is_focused("Rivet 7")
  expect_none_picked(tab)
  wait(100ms)
  expect_picked(tab, 7)

  tab.press("ctrl+z")
  expect tab.texts(css("#cell-count")) == ["6 cells"]
  expect_none_picked(tab)
  wait(100ms)
  tab.press("ctrl+shift+z")
  wait(100ms)
  expect tab.texts(css("#cell-count")) == ["7 cells"]
  expect_none_picked(tab)
}

type Move = point(Number) | focus(Number) | away | lengthen | shorten | next_part | frame
type Number = Int where 1 <= it <= 8
type Moves = List<Move> where it.size <= 10

test "after any move or frame, the stage, the row and the close-up agree" (moves: Moves) {
  set_time_limit(120s)
  tab = open_slowly(frame_rate: 1)
  for move in moves {
    match move {
      :point(number) => if tab.count(row(number)) == 1 { tab.hover(row(number)) }
      :focus(number) => if tab.count(row(number)) == 1 { tab.focus("Rivet {number}") }
      :away => point_away(tab)
      :lengthen => tab.store(:local, "design", `{"legs":[0,1,2,3,4,5,6,7]}`)
      :shorten => tab.store(:local, "design", `{"legs":[0,3],"frank":[1,2,3]}`)
      :next_part => tab.press_in(css("[aria-selected=true]"), "right")
      :frame => wait(1s)
    }

    part = tab.texts(css("[aria-selected=true]"))[0].lower_ascii()
    match tab.texts(css("#number")).first().map(it => it.to_int()) {
      some(some(number)) => expect_picked(tab, number, id: part)
      else => expect_none_picked(tab)
    }
  }
}

test "a slider's cell stays picked while it's dragged over other rows, which is one step of Undo" {
  set_time_limit(120s)
  tab = open_bent_errand()
  shoot_up(tab)

  // The thumb is 16 pixels wide, and has 24 notches to go.
  slider = tab.bounding_box("Rivet 4")
  notch = (slider.width - 16.0) / 24.0
  tab.point_at("Rivet 4", 8.0 + 7.0 * notch, slider.height / 2.0)
  tab.pointer_down()
  tab.point_at("Rivet 6", 8.0 + 8.0 * notch, slider.height / 2.0)
  expect_picked(tab, 4)
  tab.point_at("Rivet 6", 8.0 + 9.0 * notch, slider.height / 2.0)
  expect tab.value("Rivet 4") == "-3" and tab.value("Rivet 6") == "0"

  // It's the drag that keeps it picked, and not the focus.
  tab.fire_event("Rivet 4", "blur")
  wait(200ms)
  expect_picked(tab, 4)
  tab.pointer_up()
  wait(100ms)
  expect_picked(tab, 6)
  tab.click("Undo")
  expect tab.value("Rivet 4") == "-5"
}

test "a slider's drag ends wherever it's let go, even if it began on the slot" {
  set_time_limit(120s)
  tab = open_bent_errand()
  wait(100ms)
  tab.point_at("Rivet 4", 150.0, 9.0)
  tab.pointer_down()
  tab.point_at(css(".scene"), 20.0, 20.0)
  expect_picked(tab, 4)
  tab.pointer_up()
  tab.focus("Shoot up")
  expect_none_picked(tab)
}

// The legs' rows run the other way from a leash's, and a new leg cell's row goes on top.
test "when the rows change places under the pointer, it picks the one that it's now over" {
  set_time_limit(120s)
  tab = open_still()
  (control, number, key) = each(
    ("Frank", 1, "left"),
    ("Frank", 6, "left"),
    ("Frank", 9, "left"),
    ("Frank", 2, "right"),
    ("Add a cell", 3, "enter"),
    ("Add a cell", 7, "ctrl+z"),
  )
  tab.click(control)
  wait(200ms)
  tab.hover(row(number))
  expect tab.bounding_box(css("li.picked")).height > 0.0
  tab.press(key)
  wait(200ms)
  expect tab.texts(css("li.picked .cell")) == tab.texts(css("li:hover .cell"))
  point_away(tab)
  expect_none_picked(tab)
}

// Pointing may scroll the page, so places are measured from the title.
fn layout(tab: BrowserTab) -> List<BoundingBox> {
  title = tab.bounding_box(css("h1"))
  parts = ".toy, .extras, .stunts, .part, footer, .cells li > *, .close-up, .close-up > *"
  tab.bounding_boxes(css(parts)).map(box => BoundingBox { ..box, y: box.y - title.y })
}

test "at 1366 by 768, no row moves while a cell is picked and he folds flat" {
  set_time_limit(120s)
  tab = open_bent_errand()
  tab.resize(1366, 768)
  shoot_up(tab)
  before = tab.bounding_boxes(css(".part, .cells li, .close-up"))
  tab.hover(row(4))
  tab.press_in("Squeeze the handles", "home")
  wait(1s)
  expect_picked(tab, 4)
  expect tab.bounding_boxes(css(".part, .cells li, .close-up")) == before
  (panel, boxes) = (before[0], before[1..])
  expect boxes.size == 15 and panel.y + panel.height <= 768.0
  expect boxes.all(box => panel.y <= box.y and box.y + box.height <= panel.y + panel.height)
}

test "nothing shifts or changes size when a cell is picked, in any window" {
  set_time_limit(120s)
  tab = open_bent_errand()
  shoot_up(tab)
  tab.set_frame_rate(4)
  for (width, height) in [(1366, 768), (800, 390), (390, 800), (340, 640), (320, 640)] {
    tab.resize(width, height)
    point_away(tab)
    expect_none_picked(tab)
    before = layout(tab)
    for number in [4, 7, 11] {
      tab.hover(row(number))
      expect_picked(tab, number)
      expect layout(tab) == before and not tab.overflows_horizontally(css("html, .part, .close-up"))
      (words, frame) = (tab.bounding_box(css(".over")), tab.bounding_box(css(".close-up")))
      expect frame.y <= words.y and words.y + words.height <= frame.y + frame.height
    }
  }
}
