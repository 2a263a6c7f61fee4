// Helpers for the tests of errands.
import test_tabs { BrowserTab, css, open_tab }

pub fn pick(tab: BrowserTab, number: Int) {
  tab.click("Errands")
  tab.click("Errand {number}")
}

pub fn open_errand(number: Int) -> BrowserTab {
  tab = open_tab("/")
  tab.set_frame_rate(20)
  pick(tab, number)
  tab
}

// The rivets of the linkage that's on the workbench, from the top down.
pub fn shifts(tab: BrowserTab) -> Text { tab.texts(css(".notch")).join(" ") }
