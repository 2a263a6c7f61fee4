// Helpers for the tests of errands.
import test_tabs { BrowserTab, css }
import ./bench { leave_rows }
import ./gestures { point_away }
import ./visits { open_slowly }

pub fn go_to_errand(tab: BrowserTab, number: Int) {
  leave_rows(tab)
  tab.click("Errands")
  tab.click("Errand {number}")
}

pub fn open_errand(number: Int) -> BrowserTab {
  tab = open_slowly()
  go_to_errand(tab, number)
  tab
}

// Errand 2, with two rivets off center and no cell picked. Cell 11 is the tightest.
pub fn open_bent_errand() -> BrowserTab {
  tab = open_errand(2)
  tab.type("Rivet 4", "-5")
  tab.type("Rivet 11", "10")
  tab.focus("Squeeze the handles")
  point_away(tab)
  tab
}

pub fn commentary(tab: BrowserTab) -> Text { tab.texts(css("#run")).join("") }
pub fn is_won(tab: BrowserTab) -> Bool { commentary(tab) == "Won! Fold him flat to go again." }

// What the list of errands says of one's best.
pub fn listed_best(tab: BrowserTab, number: Int) -> Text {
  tab.click("Errands")
  best = tab.texts(css("#facts-{number} .best")).join("")
  expect tab.count(css("#facts-{number} .star"))
    == if best.ends_with("with a star") { 1 } else { 0 }
  tab.click("Close")
  best
}
