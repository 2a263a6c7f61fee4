// Helpers for the tests of errands.
import test_tabs { BrowserTab, css, wait }
import ./visits { open_slowly }

pub fn pick(tab: BrowserTab, number: Int) {
  leave_rows(tab)
  tab.click("Errands")
  tab.click("Errand {number}")
}

pub fn open_errand(number: Int) -> BrowserTab {
  tab = open_slowly()
  pick(tab, number)
  tab
}

// The rivets of the linkage that's on the workbench, from the top down.
pub fn shifts(tab: BrowserTab) -> Text { tab.texts(css(".notch")).join(" ") }

// A click that takes the focus from a rivet's slider unpicks its cell as the button goes down. That
// moves a test to Chromium, which is far slower, so a long test does this before it clicks.
pub fn leave_rows(tab: BrowserTab) { tab.focus("Squeeze the handles") }

pub fn shoot_up(tab: BrowserTab) {
  leave_rows(tab)
  tab.click("Shoot up")
  wait(1s)
}

pub fn fold_flat(tab: BrowserTab) {
  leave_rows(tab)
  tab.click("Fold flat")
  wait(1s)
}

pub fn commentary(tab: BrowserTab) -> Text { tab.texts(css("#run")).join("") }
pub fn is_won(tab: BrowserTab) -> Bool { commentary(tab) == "Won! Fold him flat to go again." }

// What the list of errands says of one's best.
pub fn listed_best(tab: BrowserTab, number: Int) -> Text {
  tab.click("Errands")
  best = tab.texts(css("#facts-{number} .best")).join("")
  expect tab.count(css("#facts-{number} .star"))
    == if best.ends_with("with a star") { 1 } else { 0 }
  tab.click("Close")
  best
}
