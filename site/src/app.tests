import test_tabs { BrowserTab, becomes_true, css, open_blank_tab, open_tab, wait }
import ./bench { close_up, fold_flat, shoot_up }
import ./drawing { crossing_angles, expect_sound, expect_tied, head_of, place_of, strips }
import ./outings { go_to_errand }
import ./ruler { FakeRuler }
import ./visits { open_slowly, open_snug }

with test_tabs, Ruler = FakeRuler {}

test "squeezing the handles raises him until his tightest cell stops him" {
  tab = open_tab("/")
  tab.type("Loosen every rivet", "0")
  tab.type("Squeeze the handles", "0")
  wait(1s)
  expect place_of(tab, "#body").y.is_near(105.6, 0.5) and tab.count(css("#legs .stopped")) == 0
  expect_sound(tab, "legs", 100.0)

  tab.type("Squeeze the handles", "100")
  wait(1s)
  expect place_of(tab, "#body").y > 600.0 and tab.count(css("#legs .stopped")) == 1
  expect crossing_angles(strips(tab, "legs"))[5].is_near(36.87, 0.05)
  expect_sound(tab, "legs", 100.0)
}

test "the plaque gives his height, the squeeze and the tightest cell" {
  tab = open_tab("/")
  tab.type("Loosen every rivet", "0")
  tab.click("Fold flat")
  wait(1s)
  expect tab.texts(css(".plaque p"))
    == ["26 cm tall", "from a 0.0 cm squeeze", "Cell 6 is the tightest"]

  // His ankles close from 99.5 mm to 100 × √(0.1 + 3.6 × 0.02²), which is 31.8 mm.
  tab.click("Shoot up")
  wait(1s)
  expect tab.texts(css(".plaque p"))
    == ["80 cm tall", "from a 6.8 cm squeeze", "Cell 6 is at its limit"]
}

test "the example in README.md gives the figures that it says" {
  tab = open_snug()
  fold_flat(tab)
  expect tab.texts(css("#play, #height")) == ["26 cm tall", "Snug"]
  shoot_up(tab)
  expect tab.texts(css(".plaque p"))
    == ["80 cm tall", "from a 6.8 cm squeeze", "Cell 6 is at its limit"]

  tab.type("Rivet 2", "-10")
  wait(1s)
  expect place_of(tab, "#body").x < -300.0
  expect tab.texts(css(".plaque p"))
    == ["47 cm tall", "from a 6.3 cm squeeze", "Cell 2 is at its limit"]
  expect close_up(tab) == "Cell 2 | 40.0 and 60.0 mm | 62° counterclockwise | 37°, at its limit"
}

// How far his hip travels from side to side in three seconds.
fn swing(tab: BrowserTab) -> F64 {
  places = List.filled_by(12, _ => {
    wait(250ms)
    place_of(tab, "#body").x
  })

  (places.max() else 0.0) - (places.min() else 0.0)
}

test "he stands still on snug rivets, and sways on loose ones without breaking a rule" {
  tab = open_tab("/")
  tab.type("Loosen every rivet", "0")
  tab.click("Shoot up")
  wait(1s)
  expect tab.texts(css("#play")) == ["Snug"] and swing(tab) == 0.0
  expect tab.texts(css("#sway")) == ["0 cm of sway"]
  snug_head = head_of(tab)

  tab.type("Loosen every rivet", "15")
  tab.click("Dogs tug")
  tab.click("Fold flat")
  wait(1s)
  tab.click("Shoot up")
  expect tab.texts(css("#play")) == ["±1.5%"] and swing(tab) > 200.0
  expect_sound(tab, "legs", 100.0)

  // By now that sway has died down, so the dogs start another for the figure to measure.
  tab.click("Dogs tug")
  var furthest = 0.0
  for _ in 0..4 {
    wait(500ms)
    centimeters = head_of(tab).distance_to(snug_head) / 10.0
    expect tab.texts(css("#sway")) == ["{centimeters.to_fixed(0)} cm of sway"]
    furthest = max(furthest, centimeters)
  }

  expect furthest > 5.0
}

test "the dog on the short leash is hoisted, and comes down when he folds flat" {
  tab = open_tab("/")
  tab.type("Loosen every rivet", "0")
  tab.click("Shoot up")
  wait(3s)
  expect place_of(tab, ".dog.bean").y > 200.0 and tab.count(css("#bean .stopped")) == 1
  for pup in ["frank", "fifi", "bean"] {
    expect_sound(tab, pup, 50.0)
    expect_tied(tab, pup)
  }

  tab.click("Fold flat")
  wait(2s)
  expect tab.count(css(".stopped")) == 0
  for pup in ["frank", "fifi", "bean"] {
    expect place_of(tab, ".dog.{pup}").y == 56.0
    expect_sound(tab, pup, 50.0)
  }
}

test "the dogs tug until they're switched off" {
  tab = open_tab("/")
  wait(1s)
  start = place_of(tab, ".dog.frank").x
  wait(2s)
  expect (place_of(tab, ".dog.frank").x - start).abs() > 50.0

  tab.click("Dogs tug")
  wait(1s)
  rest = place_of(tab, ".dog.frank").x
  wait(2s)
  expect place_of(tab, ".dog.frank").x.is_near(rest, 2.0) and tab.count(css(".tugging")) == 0
}

test "where the browser asks for reduced motion, the dogs stay until they're switched on" {
  set_time_limit(120s)
  tab = open_blank_tab()
  tab.set_reduced_motion(true)
  tab.resize(1366, 768)
  tab.visit("/")
  tab.set_frame_rate(20)
  wait(2s)
  rest = place_of(tab, ".dog.frank")
  wait(2s)
  expect not tab.is_checked("Dogs tug") and place_of(tab, ".dog.frank").distance_to(rest) <= 1.0
  tab.click("Dogs tug")
  expect becomes_true(3s, () => place_of(tab, ".dog.frank").distance_to(rest) > 50.0)
}

test "the page fits a phone, and the scene stays in view while the workbench is used" {
  set_time_limit(120s)
  tab = open_slowly(frame_rate: 10)
  tab.resize(360, 700)
  tab.click("Frank")
  tab.click("Start over")
  expect not tab.overflows_horizontally(css("html"))
  expect tab.bounding_box(css(".scene")).y.is_near(0.0, 1.0)
}

test "Shoot up is on the screen of a small phone" {
  set_time_limit(120s)
  tab = open_tab("/")
  tab.resize(320, 640)
  button = tab.bounding_box("Shoot up")
  expect button.x + button.width <= 320.0
}

test "from 320 pixels up, no control has to be scrolled to sideways" {
  set_time_limit(120s)
  tab = open_slowly(frame_rate: 4)
  for width in [320, 340, 360, 371, 600, 860, 861, 1100, 1101] {
    tab.resize(width, 700)
    for part in ["Frank", "Legs"] {
      tab.click(part)
      expect not tab.overflows_horizontally(css("html, .part, .controls, .plaque, .stunts"))
    }
  }
}

test "on a phone, he isn't behind the plaque when he leans to the left" {
  set_time_limit(120s)
  tab = open_slowly(frame_rate: 10)
  tab.resize(390, 800)
  tab.store(:local, "design", `{"legs":[-4,0,0,0,0,0,0,0,0,0,0,-5],"play":0}`)
  tab.click("Shoot up")
  wait(3s)
  expect not tab.bounding_box(css("#body")).overlaps(tab.bounding_box(css(".plaque")))
}

test "the toy may be anywhere on the stage, so nothing lies over that in any window" {
  set_time_limit(120s)
  (width, height) = each((360, 640), (700, 900), (900, 620), (1920, 1080))
  tab = open_slowly(frame_rate: 10)
  tab.resize(width, height)
  tab.store(:local, "design", `{"legs":[0,0,0,0,0,0,0,0,0,0,0,0]}`)
  stage = tab.bounding_box(css("#stage"))
  tab.click("Shoot up")
  expect becomes_true(3s, () => tab.count(css(".toast")) > 0)
  wait(500ms)
  expect tab.bounding_box(css("#stage")) == stage and not tab.overflows_horizontally(css(".plaque"))
  others = ".toy > :is(header, .controls, .workbench, .stunts), .scene > :not(#stage), .toast"
  for box in tab.bounding_boxes(css(others)) { expect not box.overlaps(stage) }
}

// Whether each match is whole inside the window, and inside the workbench's scrolling panel.
fn is_in_sight(tab: BrowserTab, selector: Str, window_height: F64) -> Bool {
  panel = tab.bounding_box(css(".part"))
  bottom = min(panel.y + panel.height, window_height)
  tab.bounding_boxes(css(selector))
    .all(box => box.y >= max(panel.y, 0.0) and box.y + box.height <= bottom)
}

test "at 1366 by 768, all of fourteen rows and the whole close-up are in sight" {
  set_time_limit(120s)
  tab = open_slowly(frame_rate: 10)
  tab.resize(1366, 768)
  tab.store(:local, "design", `{"legs":[12,12,12,12,12,12,12,12,12,12,12,12,12,12],"play":0}`)
  tab.click("Shoot up")
  wait(2s)
  expect tab.count(css(".cells li")) == 14 and tab.texts(css("li.stopped .cell")) == ["1"]
  expect is_in_sight(tab, ".cells li", 768.0) and is_in_sight(tab, ".close-up", 768.0)

  // These legs win a stunt, whose toast mustn't be in the way.
  toast = tab.bounding_box(css(".toast"))
  expect not tab.bounding_boxes(css(".cells li, .close-up")).any(box => box.overlaps(toast))
}

test "from 1366 by 768 up, the workbench of any linkage fits, with rows that don't overlap" {
  set_time_limit(120s)
  tab = open_slowly(frame_rate: 4)
  tab.click("Shoot up")
  for count in [2, 9, 14] {
    // These have the longest words in the close-up.
    coil = "[{List.filled(count, "-12").join(",")}]"
    tab.store(
      :local,
      "design",
      "\{\"legs\":{coil},\"frank\":{coil},\"fifi\":{coil},\"bean\":{coil}}",
    )
    for (width, height) in [(1366, 768), (1440, 900), (1440, 941), (1920, 1080)] {
      tab.resize(width, height)
      for part in ["Frank", "Fifi", "Bean", "Legs"] {
        tab.click(part)
        wait(250ms)
        expect is_in_sight(tab, ".shapes, .cells li, .close-up", F64(height))
        sliders = tab.bounding_boxes(css(".cells input"))
        expect sliders.size == count and sliders.all(box => box.height >= 18.0)
        for row in 1..count {
          expect sliders[row].y >= sliders[row - 1].y + sliders[row].height - 0.1
        }
      }
    }
  }
}

test "at 800 by 390 the street is 240 pixels high, with the slider in sight, on an errand too" {
  set_time_limit(120s)
  tab = open_slowly(frame_rate: 4)
  tab.resize(800, 390)
  if each(false, true) { go_to_errand(tab, 2) }

  // The second look is from the far end of the workbench.
  for _ in 0..2 {
    (stage, slider) = (tab.bounding_box(css("#stage")), tab.bounding_box("Squeeze the handles"))
    expect stage.height >= 240.0 and stage.y >= 0.0 and slider.width > 100.0
    expect stage.y + stage.height <= slider.y and slider.y + slider.height <= 390.0
    others = tab.bounding_boxes(css(".toy > :is(header, .workbench, .stunts), .extras"))
    expect not others.any(box => box.overlaps(stage) or box.overlaps(slider))
    expect not tab.overflows_horizontally(css("html, .part, .squeezer, .plaque, .stunts"))
    tab.click("Start over")
  }
}

test "at 1366 by 768, an errand's fourteen rows, close-up, Hint and par are all in sight" {
  set_time_limit(120s)
  tab = open_slowly(frame_rate: 10)
  tab.resize(1366, 768)
  go_to_errand(tab, 2)
  tab.click("Hint")
  tab.click("Shoot up")
  wait(2s)
  expect tab.count(css(".cells li")) == 14 and tab.count(css(".errand .star")) == 1
  expect is_in_sight(tab, ".shapes, .cells li, .close-up", 768.0)
  panel = tab.bounding_box(css(".part"))
  for box in [tab.bounding_box("Hint"), tab.bounding_box(css("#par"))] {
    expect panel.y + panel.height <= box.y and box.y + box.height <= 768.0
  }

  expect tab.bounding_box(css(".toy > header")).y >= 0.0
}

test "the list of errands, and an errand's card and commentary, fit a small phone" {
  set_time_limit(120s)
  tab = open_slowly(frame_rate: 4)
  tab.resize(320, 640)
  tab.click("Errands")
  expect tab.count(css(".tile")) == 20 and not tab.overflows_horizontally(css("dialog"))
  tab.click("Errand 20")
  stage = tab.bounding_box(css("#stage"))
  tab.click("Shoot up")
  wait(1s)
  tab.click("Hint")
  expect tab.count(css("#run.rivet_moved")) == 1
  expect tab.bounding_box(css("#stage")).height == stage.height
  expect not tab.overflows_horizontally(css("html, .part, .controls, .errand, #run"))
}
