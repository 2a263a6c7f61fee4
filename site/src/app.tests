import test_tabs { css, open_tab, wait }
import ./drawing { crossing_angles, expect_sound, place_of }

with test_tabs

test "squeezing the handles raises him until his tightest cell stops him" {
  tab = open_tab("/")
  tab.type("Squeeze the handles", "0")
  wait(1s)
  expect place_of(tab, "#body").y.is_near(105.6, 0.5) and tab.count(css("#legs .stopped")) == 0
  expect_sound(tab, "legs", 100.0)

  tab.type("Squeeze the handles", "100")
  wait(1s)
  expect place_of(tab, "#body").y > 600.0 and tab.count(css("#legs .stopped")) == 1
  expect crossing_angles(tab, "legs")[5].is_near(36.87, 0.05)
  expect_sound(tab, "legs", 100.0)
}
