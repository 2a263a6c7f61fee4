import icons { Icon }
import ../bests
import ../rules/errands { Errand }

pub view Best(errand: Errand) {
  <span class="best">
    if bests.best_of(errand) is some(best) {
      "Best {best}"
      if errand.earns_star(best) {
        <Icon class="star" name={icons.star}/><span class="sr-only">" with a star"</span>
      }
    } else {
      <span class="muted">"Not won yet"</span>
    }
  </span>
}
