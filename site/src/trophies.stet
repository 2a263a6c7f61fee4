// The stunts that have been won in this browser. Each is saved under a key of its own, so a tab
// that saves one win can't wipe out another, or bring back one that has been reset.
import storage
import ./rules/stunts { Stunt }

const prefix = "stunt/"
const won_mark = "won"

var saved = read_saved()

// Wins that the browser wouldn't save, which last until the page is closed.
var unsaved = Set<Stunt>()

live other_tabs = storage.watch(prefix, on.outside_change: @saved = read_saved())

pub live won: List<Stunt> = Stunt.all.filter(stunt => @saved.has(stunt) or @unsaved.has(stunt))

// Returns false if the stunt had been won already.
pub fn win(stunt: Stunt) -> Bool {
  // A tab that the browser has frozen doesn't hear what other tabs save, so it has to look.
  @saved = read_saved()
  if @won.has(stunt) { return false }
  if Storage.set(:local, key_of(stunt), won_mark) {
    @saved.push(stunt)
  } else {
    @unsaved.add(stunt)
  }

  true
}

pub fn reset() {
  for stunt in Stunt.all { _ = Storage.set(:local, key_of(stunt), none) }
  @saved = read_saved()
  @unsaved.clear()
}

pub fn is_saved(stunt: Stunt) -> Bool { @saved.has(stunt) }

fn read_saved() -> List<Stunt> {
  Stunt.all.filter(stunt => Storage.get(:local, key_of(stunt)) == won_mark)
}

fn key_of(stunt: Stunt) -> Text { prefix + stunt.name }
