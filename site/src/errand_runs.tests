// Runs, as the page shows them.
import test_tabs { BrowserTab, becomes_true, css, wait }
import ./bench { fold_flat, leave_rows, shoot_up }
import ./drawing { Spot, are_in_picture, expect_sound, front_hand_of, head_of, place_of, trail_of }
import ./outings { commentary, go_to_errand, is_won, listed_best, open_errand }
import ./ruler { FakeRuler, Ruler }

with test_tabs, Ruler = FakeRuler {}

// The places of the balls or nests that match, such as ".ball.marked".
fn places(tab: BrowserTab, selector: Str) -> List<Spot> {
  children = List.filled_by(tab.count(css(".targets > g")), at => ".targets > :nth-child({at + 1})")
  children
    .filter(child => tab.count(css("{child} > {selector}")) == 1)
    .map(child => place_of(tab, child))
}

const low_ball = Spot { x: 75.0, y: 330.0 }
const high_ball = Spot { x: 360.0, y: 1180.0 }
const nest = Spot { x: 240.0, y: 950.0 }

test "a rivet that's moved while he's up marks the ball, which isn't fetched until the next run" {
  tab = open_errand(1)
  tab.type("Rivet 2", "-3")
  shoot_up(tab)
  expect places(tab, ".ball") == [Spot { x: -250.0, y: 630.0 }] and places(tab, ".nest") == []
  expect places(tab, ".marked") == [] and commentary(tab) == "0 of 1 ball fetched"

  tab.type("Rivet 2", "-6")
  expect tab.count(css(".ball.marked")) == 1
  wait(1s)
  expect places(tab, ".fetched") == []
  expect commentary(tab) == "A rivet was moved. Fold him flat to try again."

  fold_flat(tab)
  expect commentary(tab) == "0 of 1 ball fetched" and tab.count(css(".confetti, .toast")) == 0
  shoot_up(tab)
  expect is_won(tab) and tab.count(css(".confetti")) == 1 and tab.count(css(".toast")) == 1
}

test "both balls are fetched at 20 frames a second as at 144, with no wait for the rivet" {
  tab = open_errand(2)
  tab.set_frame_rate(each(20, 144))
  tab.type("Rivet 11", "10")
  expect places(tab, ".marked") == [low_ball, high_ball]
  shoot_up(tab)
  expect is_won(tab) and places(tab, ".fetched") == [low_ball, high_ball]
}

test "stunts can be won on an errand" {
  tab = open_errand(2)
  tab.click("Shoot up")
  wait(3s)
  expect tab.texts(css(".stunts .done .title")) == ["Airlift", "Touch the moon"]
}

test "half a squeeze fetches the low ball, folding flat puts it back, and going on wins" {
  tab = open_errand(2)
  tab.type("Rivet 11", "10")
  for (handles, fetched) in [(50, 1), (0, 0), (50, 1)] {
    tab.type("Squeeze the handles", "{handles}")
    wait(1s)
    expect places(tab, ".fetched") == [low_ball][..fetched]
    expect commentary(tab) == "{fetched} of 2 balls fetched"
  }

  shoot_up(tab)
  expect is_won(tab)
}

test "a sting ends the run as the marks said it would, and his legs still open to their limit" {
  tab = open_errand(2)
  tab.type("Rivet 1", "5")
  expect places(tab, ".marked") == [nest, low_ball] and places(tab, ".angry") == []
  shoot_up(tab)
  expect places(tab, ".fetched") == [low_ball] and places(tab, ".angry") == [nest]
  expect commentary(tab) == "Stung by wasps! Fold him flat to try again."
  expect tab.texts(css("#limit")) == ["Cell 1 is at its limit"] and tab.count(css(".confetti")) == 0
  fold_flat(tab)
  expect places(tab, ".fetched") == [] and places(tab, ".angry") == []
}

test "a rivet that's moved and put back between two frames still ends the run" {
  tab = open_errand(2)
  tab.type("Rivet 11", "10")
  tab.type("Squeeze the handles", "50")
  wait(1s)
  tab.click("Undo")
  tab.click("Redo")
  shoot_up(tab)
  expect commentary(tab) == "A rivet was moved. Fold him flat to try again."
}

test "a show makes a run with no bow, from wherever he is and on the slowest screen" {
  tab = open_errand(1)
  shoot_up(tab)
  tab.set_frame_rate(each(1, 20))
  tab.type("Rivet 2", "-6")
  leave_rows(tab)
  tab.click("Put on a show")
  expect becomes_true(30s, () => is_won(tab))
  expect becomes_true(30s, () => commentary(tab) == "0 of 1 ball fetched")
}

test "a show keeps him up for long enough to read why its run ended" {
  tab = open_errand(2)
  tab.type("Rivet 1", "5")
  leave_rows(tab)
  tab.click("Put on a show")
  wait(5s)
  expect commentary(tab) == "Stung by wasps! Fold him flat to try again."
}

test "in a show his hand never leaves the trail" {
  tab = open_errand(1)
  tab.click("Put on a show")
  for _ in 0..30 {
    wait(200ms)
    expect front_hand_of(tab).x == 72.0 and head_of(tab).x == 4.0
  }
}

test "a run doesn't carry over to another errand, or to my own design" {
  tab = open_errand(2)
  tab.type("Rivet 11", "10")
  shoot_up(tab)
  go_to_errand(tab, 1)
  expect commentary(tab) == "0 of 1 ball fetched" and places(tab, ".fetched") == []
  tab.click("Leave errand")
  expect tab.count(css("#run, .targets")) == 0
}

test "the trail, balls and nests are in the picture from the start, and as he moves" {
  tab = open_errand(2)
  for control in ["Fold flat", "Overreach", "Mirror", "Shoot up", "Curl", "Fold flat"] {
    expect are_in_picture(tab, trail_of(tab))
    expect are_in_picture(tab, [low_ball, high_ball, nest], room: 50.0)
    tab.click(control)
    wait(2s)
  }
}

test "on every errand, the hints lead to legs that win at par" {
  set_time_limit(120s)
  number = each(1..=20)
  tab = open_errand(number)
  for _ in 0..14 {
    if tab.is_enabled("Hint") { tab.click("Hint") }
  }

  par = tab.texts(css(".notch")).count(notch => notch != "0")
  expect tab.is_disabled("Hint") and tab.texts(css("#par")) == ["Par {par}"]
  expect tab.count(css(".ball:not(.marked), .nest.marked")) == 0
  shoot_up(tab)
  expect is_won(tab) and listed_best(tab, number) == "Best {par} with a star"
  expect are_in_picture(tab, places(tab, ":is(.ball, .nest)"), room: 50.0)
  expect_sound(tab, "legs", 100.0)
}
