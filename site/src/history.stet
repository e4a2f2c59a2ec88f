// The record, which the browser keeps.
import json { Json }
import storage
import ./rules/record { Answers, Game, Record }

// The old format, from when the page kept just a game and the one before it. It's read, but never
// written. The record has a key of its own, so that a tab that still has that page open can't write
// over it.
data OldSave { latest: LastTwoGames? = none }
OldSave is Json

data LastTwoGames { trials: Answers, earlier: Answers? }
LastTwoGames is Json

const old_save_key = "did-you-do-that"

live old_save = storage.slot(old_save_key, OldSave {})
live saved = storage.slot("did-you-do-that-record", Record())

pub live record: Record = carried_on(@saved.value, @old_save.value)

// Until a record has been saved, it's made of the games that the page used to keep.
fn carried_on(take found: Record, from: OldSave) -> Record {
  if not found.has_begun() and from.latest is some(last_two) {
    if last_two.earlier is some(trials) { found.add(trials) }
    found.add(last_two.trials)
  }

  found
}

// A tab that was frozen may not have heard what the others have saved.
pub fn catch_up() {
  @old_save.read_again()
  @saved.read_again()
}

// Makes a change to the newest record that any tab has saved, and saves that.
fn change<R: Owned>(make_change: pure fn(edit Record) -> R) -> R {
  catch_up()
  from = @old_save.value
  @saved.change(newest => {
    newest = carried_on(newest, from)
    make_change(edit newest)
  })
}

pub fn add(trials: Answers) -> Game { change(newest => newest.add(trials)) }

pub fn forget(game: Game) {
  change(newest => newest.forget(game))

  // It may be one of the last two, which the saved record now stands in for.
  if not @saved.has_failed { _ = Storage.set(:local, old_save_key, none) }
}
