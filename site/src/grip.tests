import test_tabs { css, open_blank_tab, open_tab, wait }
import ./drawing { center_of, pull }

with test_tabs

test "either handle squeezes inward, and stays where it's let go" {
  tab = open_tab("/")
  wait(1s)
  pull(tab, ".handle.left .target", 60.0)
  tab.pointer_up()
  tab.point_at(css(".scene"), 20.0, 300.0)
  expect tab.value("Squeeze the handles") == "65"

  wait(1s)
  pull(tab, ".handle:not(.left) .target", 30.0)
  expect tab.value("Squeeze the handles") == "45"
  tab.point_at(css(".scene"), 5.0, 300.0)
  expect tab.value("Squeeze the handles") == "100"
}

test "a touch that's interrupted lets go of the handle" {
  tab = open_blank_tab()
  tab.add_touch_screen()
  tab.visit("/")
  wait(1s)
  handle = center_of(tab, ".handle.left .target")
  tab.finger_down(css(".scene"), handle.x, handle.y)
  tab.finger_move(css(".scene"), handle.x + 30.0, handle.y)
  tab.cancel_touch()
  tab.finger_down(css(".scene"), 30.0, 200.0)
  tab.finger_move(css(".scene"), 200.0, 200.0)
  expect tab.value("Squeeze the handles") == "45"
}
