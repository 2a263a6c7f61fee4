// Helpers that open the page, as on a first visit.
import test_tabs { BrowserTab, open_blank_tab, open_tab, wait }

// Every frame has to be run, so a test is quicker with fewer of them. Below 20 a second, the toy
// goes in slow motion.
pub fn open_slowly(frame_rate: Int = 20) -> BrowserTab {
  tab = open_tab("/")
  tab.set_frame_rate(frame_rate)
  tab
}

// On snug rivets, every figure can be worked out by hand.
pub fn open_snug(frame_rate: Int = 20) -> BrowserTab {
  tab = open_slowly(frame_rate: frame_rate)
  tab.type("Loosen every rivet", "0")
  tab
}

// Nothing moves by itself, once he has opened as far as the handles ask.
pub fn open_still() -> BrowserTab {
  tab = open_slowly(frame_rate: 10)
  tab.click("Dogs tug")
  tab.type("Loosen every rivet", "0")
  tab
}

// The page only learns of a touch screen as it loads.
pub fn open_in_window(
  width: Int,
  height: Int,
  has_touch_screen: Bool = false,
  frame_rate: Int = 20,
) -> BrowserTab {
  tab = open_blank_tab()
  if has_touch_screen { tab.add_touch_screen() }
  tab.resize(width, height)
  tab.visit("/")
  tab.set_frame_rate(frame_rate)
  tab
}

// He's at rest on snug rivets in a laptop's window, with the squeeze at its starting 25.
pub fn open_at_rest(has_touch_screen: Bool = false) -> BrowserTab {
  tab = open_in_window(1366, 768, has_touch_screen: has_touch_screen)
  tab.type("Loosen every rivet", "0")
  tab.click("Dogs tug")
  wait(3s)
  tab
}

pub fn open_tablet(frame_rate: Int = 20) -> BrowserTab {
  open_in_window(1280, 800, has_touch_screen: true, frame_rate: frame_rate)
}

pub fn open_phone(frame_rate: Int = 20) -> BrowserTab {
  open_in_window(390, 844, has_touch_screen: true, frame_rate: frame_rate)
}
