// Helpers that work the controls, and read the workbench.
import test_tabs { BrowserTab, css, wait }
import ./drawing { close_up_strips, crossing_angles, drawn_notches, picked_strips, strips }

// A target for the row of the cell that has this number.
pub fn row(number: Int) -> Text { css(".cells .cell", text: "{number}") }

// The number of the picked cell, as its row gives it. It's empty if none is picked.
pub fn picked_row(tab: BrowserTab) -> Text { tab.texts(css("li.picked .cell")).join(" ") }

// The rivets of the linkage that's on the workbench, from the top down.
pub fn shifts(tab: BrowserTab) -> Text { tab.texts(css(".notch")).join(" ") }

// A click that takes the focus from a rivet's slider unpicks its cell as the button goes down. That
// moves a test to Chromium, which is far slower, so a long test does this before it clicks.
pub fn leave_rows(tab: BrowserTab) { tab.focus("Squeeze the handles") }

pub fn shoot_up(tab: BrowserTab) {
  leave_rows(tab)
  tab.click("Shoot up")
  wait(1s)
}

pub fn fold_flat(tab: BrowserTab) {
  leave_rows(tab)
  tab.click("Fold flat")
  wait(1s)
}

pub fn close_up(tab: BrowserTab) -> Text { tab.texts(css(".close-up :is(h2, dd)")).join(" | ") }

// The stage, the rows and the close-up have to show just this cell of the linkage with this id.
pub fn expect_picked(tab: BrowserTab, number: Int, id: Str = "legs") {
  expect tab.texts(css("li.picked .cell")) == ["{number}"]
  expect tab.texts(css(".close-up.picked h2")) == ["Cell {number}"]
  (lines, enlarged) = (strips(tab, id), close_up_strips(tab))
  expect picked_strips(tab) == [lines[number - 1], lines[lines.size / 2 + number - 1]]
  expect tab.texts(css("#number")) == ["{number}"]
  expect drawn_notches(enlarged)[0].is_near(drawn_notches(lines)[number - 1], 0.3)
  expect crossing_angles(enlarged)[0].is_near(crossing_angles(lines)[number - 1], 0.1)
}

pub fn expect_none_picked(tab: BrowserTab) {
  expect tab.count(css(".picked, .rim, .tag")) == 0 and close_up(tab).starts_with("Tightest: cell")
}
