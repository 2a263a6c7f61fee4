// The legs that have been built for each errand. Each errand has a key of its own, so a tab that
// saves one errand's legs can't wipe out another's.
import json { Json }
import widgets/toasts
import ./rules/attempt { Attempt }
import ./rules/design { Notches }
import ./rules/errands { Errand }

pub const prefix = "errand-legs/"

data SavedLegs { legs: Notches }
SavedLegs is Json { is_saved = true }

// Legs that the browser wouldn't save, by their errand's number. They last until the page is
// closed.
var unsaved = Map<Int, Notches>()

// Legs that can't be read, or that don't fit the errand, count as not tried.
pub fn load(errand: Errand) -> Attempt {
  untried = Attempt(errand)
  if @unsaved.get(errand.number) is some(legs) { return untried.with_legs(legs) }
  text = Storage.get(:local, key_of(errand)) else return untried
  saved = json.try_decode<SavedLegs>(text) else return untried
  untried.with_legs(saved.legs)
}

pub fn save(attempt: Attempt) {
  number = attempt.errand.number
  if Storage.set(:local, key_of(attempt.errand), json.encode(SavedLegs { legs: attempt.legs })) {
    _ = @unsaved.swap_remove(number)
    return
  }

  if not @unsaved.has(number) {
    toasts.show("This browser wouldn't save his legs for errand {number}.", kind: :warning)
  }

  @unsaved[number] = attempt.legs
}

fn key_of(errand: Errand) -> Text { "{prefix}{errand.number}" }
