// Random steps may point at the stage, so this has the real ruler.
import test_tabs { wait }
import ./drawing { expect_sound }
import ./visits { open_slowly }

with test_tabs

test "nothing that someone does at random breaks the page or the legs" {
  set_time_limit(120s)
  tab = open_slowly(frame_rate: 4)
  tab.run_random_steps(60)
  wait(500ms)
  expect_sound(tab, "legs", 100.0)
}
