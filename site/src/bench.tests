// Helpers that work the controls, and read the workbench.
import test_tabs { BrowserTab, css, wait }

// A target for the row of the cell that has this number.
pub fn row(number: Int) -> Text { css(".cells .cell", text: "{number}") }

// The number of the picked cell, as its row gives it. It's empty if none is picked.
pub fn picked_row(tab: BrowserTab) -> Text { tab.texts(css("li.picked .cell")).join(" ") }

// The rivets of the linkage that's on the workbench, from the top down.
pub fn shifts(tab: BrowserTab) -> Text { tab.texts(css(".notch")).join(" ") }

// A click that takes the focus from a rivet's slider unpicks its cell as the button goes down. That
// moves a test to Chromium, which is far slower, so a long test does this before it clicks.
pub fn leave_rows(tab: BrowserTab) { tab.focus("Squeeze the handles") }

pub fn shoot_up(tab: BrowserTab) {
  leave_rows(tab)
  tab.click("Shoot up")
  wait(1s)
}

pub fn fold_flat(tab: BrowserTab) {
  leave_rows(tab)
  tab.click("Fold flat")
  wait(1s)
}
