// The picked cell's number, on a stage that's really measured.
import test_tabs { css, wait }
import ./bench { row }
import ./gestures { center_of }
import ./outings { open_bent_errand }

with test_tabs

test "the number is beside its cell, on the stage, large enough to read and off the balls" {
  set_time_limit(120s)
  tab = open_bent_errand()
  tab.set_frame_rate(10)
  for (width, height, control) in [
    (1366, 768, "Fold flat"), (800, 390, "Shoot up"), (360, 700, "Shoot up"),
  ] {
    tab.resize(width, height)
    tab.click(control)
    wait(2s)
    for number in [1, 4, 14] {
      tab.hover(row(number))
      (stage, tag) = (tab.bounding_box(css("#stage")), tab.bounding_box(css("#number circle")))
      expect tag.width.is_near(28.0, 2.0) and tab.bounding_box(css("#number text")).height > 17.0
      expect stage.x <= tag.x <= stage.x + stage.width - tag.width
      expect stage.y <= tag.y <= stage.y + stage.height - tag.height
      expect not tab.bounding_boxes(css(".range")).any(box => box.overlaps(tag))
      expect 20.0 < center_of(tab, "#number").distance_to(center_of(tab, "#picked")) < 90.0
    }
  }
}
