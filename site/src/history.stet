// The record, which the browser keeps.
import json { Json }
import storage
import ./rules/record { Answers, Game, Record }

// The page used to keep just a game and the one before it. The record has a key of its own, so that
// a tab that still has that page open can't write over it.
data Report { trials: Answers, earlier: Answers? }
Report is Json

data History { latest: Report? = none }
History is Json

const last_two_key = "did-you-do-that"

live last_two = storage.slot(last_two_key, History {})
live saved = storage.slot("did-you-do-that-record", Record())

pub live record: Record = carried_on(@saved.value, @last_two.value)

// Until a record has been saved, it's made of the games that the page used to keep.
fn carried_on(take found: Record, history: History) -> Record {
  if not found.has_begun() and history.latest is some(report) {
    if report.earlier is some(trials) { found.add(trials) }
    found.add(report.trials)
  }

  found
}

// A tab that was frozen may not have heard what the others have saved.
pub fn catch_up() {
  @last_two.read_again()
  @saved.read_again()
}

pub fn add(trials: Answers) -> Game {
  catch_up()
  history = @last_two.value
  @saved.change(newest => {
    newest = carried_on(newest, history)
    newest.add(trials)
  })
}

pub fn forget(game: Game) {
  catch_up()
  history = @last_two.value
  @saved.change(newest => {
    newest = carried_on(newest, history)
    newest.forget(game)
  })

  // It may be one of the last two, which the saved record now stands in for.
  if not @saved.has_failed { _ = Storage.set(:local, last_two_key, none) }
}
