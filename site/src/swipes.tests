// Fingers on the sliders of a phone, where the page scrolls under the scene.
import random
import test_tabs { BrowserTab, css, wait }
import ./bench { shifts, shoot_up }
import ./drawing { strips }
import ./outings { commentary, go_to_errand }
import ./ruler { FakeRuler, Ruler }
import ./visits { open_phone }

with test_tabs, Ruler = FakeRuler { width: 390.0, height: 402.0 }

const sliders: List<Text> = ["Rivet 3", "Loosen every rivet", "Squeeze the handles"]

fn scrolled_by(tab: BrowserTab) -> F64 { -tab.bounding_box(css(".toy")).y }

// Scrolls a slider to below the scene, with room to scroll either way, and puts a finger this share
// of the way along it. Returns where that is on the slider.
fn touch(tab: BrowserTab, slider: Str, share: F64) -> (F64, F64) {
  tab.scroll_by(css("#stage"), 0.0, tab.bounding_box(slider).y - 460.0)
  tab.scroll_by(css("#stage"), 0.0, -40.0)
  box = tab.bounding_box(slider)
  (x, y) = (box.width * share, box.height / 2.0)
  tab.finger_down(slider, x, y)
  (x, y)
}

fn swipe_up(tab: BrowserTab, slider: Str, pixels: F64 = 150.0) {
  (x, y) = touch(tab, slider, 0.9)
  tab.finger_move(slider, x, y - pixels)
  tab.finger_up()
}

// How far along a rivet's slider its knob is at this notch. The knob is 16 of its 200 pixels.
fn share_at(notch: Int) -> F64 { (100.0 + 184.0 * F64(notch) / 24.0) / 200.0 }

test "a swipe up from a slider only scrolls, and a sideways drag is saved as one step of Undo" {
  set_time_limit(120s)
  tab = open_phone(frame_rate: 10)
  for slider in sliders { swipe_up(tab, slider) }
  expect scrolled_by(tab) > 100.0 and sliders.map(it => tab.value(it)) == ["-1", "3", "25"]
  expect shifts(tab) == "+2% 0 0 −1% 0 0" and tab.texts(css("#play")) == ["±0.3%"]
  expect tab.stored(:local, "design") is none and tab.is_disabled("Undo")

  (_, y) = touch(tab, "Rivet 3", share_at(-1))
  tab.finger_move("Rivet 3", 200.0 * share_at(4), y)
  expect shifts(tab) == "+2% 0 0 +4% 0 0"
  tab.finger_up()
  expect tab.stored(:local, "design") is some(saved) and saved.contains("[0,0,4,0,0,2]")
  tab.click("Undo")
  expect tab.value("Rivet 3") == "-1" and tab.is_disabled("Undo")
}

test "a swipe up from a rivet's slider doesn't end a run" {
  set_time_limit(120s)
  tab = open_phone(frame_rate: 10)
  go_to_errand(tab, 2)
  shoot_up(tab)
  expect commentary(tab) == "1 of 2 balls fetched"
  swipe_up(tab, "Rivet 3")
  wait(200ms)
  expect commentary(tab) == "1 of 2 balls fetched" and shifts(tab) == "0 0 0 0 0 0 0 0 0 0 0 0 0 0"
}

// Whichever sliders the page has, so that a new one is tried too.
fn every_slider(tab: BrowserTab) -> List<Text> {
  rows = List.filled_by(tab.count(css(".cells li input")), cell => "Rivet {cell + 1}")
  found = rows + sliders[1..]
  expect found.size == tab.count(css("input[type=range]"))
  found
}

// All that a finger could change by mistake.
fn state_of(tab: BrowserTab) -> Text {
  knobs = every_slider(tab).map(it => tab.value(it))
  figures = tab.texts(css(".notch, #play, .plaque, footer :enabled"))
  "{knobs.join(" ")} {figures.join(" ")} {tab.stored(:local, "design") else ""}"
}

test "a finger that goes any way from any slider either scrolls or works it, and never both" {
  set_time_limit(120s)
  tab = open_phone(frame_rate: 10)
  tab.store(:local, "design", `{"legs":[0,1],"play":0}`)
  for button in ["Dogs tug", "Crook", "Mirror", "Undo"] { tab.click(button) }
  wait(1s)

  // Exactly between up and sideways, the browser both scrolls and moves its knob.
  (right, down) = each(
    (0.0, -80.0),
    (20.0, 80.0),
    (-60.0, -60.0),
    (-55.0, -60.0),
    (-60.0, -55.0),
    (40.0, 5.0),
    (0.0, 0.0),
  )
  var rng = random.new((right + down).to_int_clamped(-200, 200))
  for slider in every_slider(tab) {
    (before, legs) = (state_of(tab), strips(tab, "legs"))
    (x, y) = touch(tab, slider, 0.6 + 0.3 * rng.float())
    scroll = scrolled_by(tab)
    is_scroll = down != 0.0 and down.abs() >= right.abs()
    wait(200ms)
    if is_scroll {
      expect state_of(tab) == before and strips(tab, "legs") == legs
    }

    tab.finger_move(slider, x + right, y + down)
    wait(200ms)
    if is_scroll {
      expect state_of(tab) == before and strips(tab, "legs") == legs
    }

    tab.finger_up()
    expect (scrolled_by(tab) != scroll) == is_scroll
    if is_scroll {
      expect state_of(tab) == before
      continue
    }

    // A mouse that's pressed where the finger was lifted finds the knob already there.
    lifted_at = tab.value(slider)
    tab.point_at(slider, min(x + right, tab.bounding_box(slider).width - 1.0), y)
    tab.pointer_down()
    tab.pointer_up()
    expect tab.value(slider) == lifted_at
  }
}

test "a swipe from the squeeze slider doesn't end a show" {
  set_time_limit(120s)
  tab = open_phone(frame_rate: 10)
  tab.click("Put on a show")
  swipe_up(tab, "Squeeze the handles")
  wait(2s)
  expect tab.is_disabled("Put on a show") and tab.value("Squeeze the handles") == "100"
}

test "after a swipe, the keys and a tap still work the slider, and each is a step of Undo" {
  set_time_limit(120s)
  tab = open_phone(frame_rate: 10)
  swipe_up(tab, "Rivet 3")
  tab.press_in("Rivet 3", "right")
  for notch in [5, -7] {
    _ = touch(tab, "Rivet 3", share_at(notch))
    tab.finger_up()
  }

  for notch in [-7, 5, 0] {
    expect tab.value("Rivet 3") == "{notch}"
    tab.click("Undo")
  }

  expect tab.value("Rivet 3") == "-1" and tab.is_disabled("Undo")
}

// The number of the picked cell, in its row, on the stage and in the close-up.
fn picks(tab: BrowserTab) -> Text {
  tab.texts(css("#number, li.picked .cell, .close-up.picked h2")).join(", ")
}

test "a tapped slider's cell stays picked while I scroll down to the close-up" {
  set_time_limit(120s)
  tab = open_phone(frame_rate: 10)
  go_to_errand(tab, 2)
  _ = touch(tab, "Rivet 14", 0.5)
  tab.finger_up()
  wait(200ms)
  expect picks(tab) == "14, 14, Cell 14" and tab.value("Rivet 14") == "0"

  // How far a swipe scrolls can vary by a pixel, so these stop the close-up well short of the
  // scene.
  for slider in ["Rivet 10", "Rivet 6", "Rivet 2"] { swipe_up(tab, slider, pixels: 120.0) }
  close_up = tab.bounding_box(css(".close-up"))
  expect 440.0 < close_up.y < 844.0 - close_up.height and picks(tab) == "14, 14, Cell 14"
}

type Stroke = tap | drag | swipe | swipe_from_number

test "the cell whose slider a finger last worked is picked, through any swipes, on any linkage" {
  set_time_limit(120s)
  tab = open_phone(frame_rate: 10)
  (seed, part) = each((0, "Legs"), (1, "Bean"))
  tab.tap(part)
  var rng = random.new(seed), picked = ""
  for stroke in Stroke.all + List.filled_by(6, _ => Stroke.all[rng.below(4)]) {
    number = rng.between(1, 6)
    target = if stroke == :swipe_from_number {
      css(".cell", text: "{number}")
    } else {
      "Rivet {number}"
    }

    (x, y) = touch(tab, target, 0.2 + 0.4 * rng.float())
    match stroke {
      :tap | :drag => {
        if stroke == :drag { tab.finger_move(target, x + 50.0, y + 40.0) }
        picked = "{number}, {number}, Cell {number}"
      }
      :swipe | :swipe_from_number => {
        expect picks(tab) == picked
        tab.finger_move(target, x, y - 50.0)
      }
    }

    if stroke != :tap { expect picks(tab) == picked }
    tab.finger_up()
    wait(200ms)
    expect picks(tab) == picked
  }

  _ = touch(tab, "Squeeze the handles", 0.5)
  tab.finger_up()
  expect picks(tab) == "" and tab.is_focused("Squeeze the handles")
}

test "a tap on a slider that's half under the scene doesn't scroll the page" {
  set_time_limit(120s)
  tab = open_phone(frame_rate: 10)
  tab.scroll_by(css("#stage"), 0.0, tab.bounding_box("Rivet 6").y - 420.0)
  scroll = scrolled_by(tab)
  tab.finger_down(css(".toy"), 100.0, scroll + 450.0)
  tab.finger_up()
  wait(200ms)
  expect picks(tab) == "6, 6, Cell 6" and scrolled_by(tab) == scroll
}
