// Each errand's best, which is the fewest rivets that were off center in a win. Every score is
// saved under a key of its own and none is ever removed, so no tab can wipe out a better one, even
// by saving at the same moment.
import storage
import ./rules/errands { Errand, errands }

const prefix = "errand-win/"
const won_mark = "won"

// These are by the errand's number. A best that the browser wouldn't save lasts until the page is
// closed.
var saved = read_saved()
var unsaved = Map<Int, Int>()

live other_tabs = storage.watch(prefix, on.outside_change: @saved = read_saved())

pub fn best_of(errand: Errand) -> Int? {
  [@saved.get(errand.number), @unsaved.get(errand.number)].filter_map(best => best).min()
}

// Returns false if this win is lost when the page is closed.
pub fn record(errand: Errand, off_center: Int) -> Bool {
  is_safe = (saved_best(errand) is some(best) and best <= off_center)
    or Storage.set(:local, key_of(errand, off_center), won_mark)

  @saved = read_saved()
  if not is_safe {
    @unsaved[errand.number] = min(off_center, best_of(errand) else off_center)
  }

  is_safe
}

fn read_saved() -> Map<Int, Int> {
  var bests = Map<Int, Int>()
  for errand in errands { bests[errand.number] = saved_best(errand) else continue }

  bests
}

fn saved_best(errand: Errand) -> Int? {
  for off_center in 1..=errand.cells() {
    if Storage.get(:local, key_of(errand, off_center)) == won_mark { return off_center }
  }

  none
}

fn key_of(errand: Errand, off_center: Int) -> Text { "{prefix}{errand.number}/{off_center}" }
