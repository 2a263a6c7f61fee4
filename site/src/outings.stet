// Going on an errand, and coming back.
import ./play
import ./pointers
import ./rules/errands { Errand }
import ./workshop

// With no errand, it's back to the tinkerer's own design. A finger may still be on the old one.
pub fn go_to(errand: Errand?) {
  pointers.let_go()
  workshop.put_on_bench(errand)
  play.start_flat()
}
