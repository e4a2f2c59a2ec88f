// Opens the page with games already saved, for page tests.
import json
import test_tabs { BrowserTab, open_blank_tab }
import ./rules/ladder { Ladder, Level, Trial, next_rung, start_on, trials_on }
import ./rules/record { Record }

// Gives the same six answers on all three ladders.
pub fn on_each(answers: Str) -> Text {
  answers.bytes.map(answer => "{Char(answer)}".repeat(3)).join("")
}

fn trials_of(answers: Str, past: [Trial] = []) -> List<Trial> {
  var trials = List<Trial>()
  for i, answer in answers.bytes {
    ladder = Ladder.all[i % 3]
    level = Level { ladder, rung: next_rung(trials_on(ladder, trials), start_on(ladder, past)) }
    trials.push(Trial { level, is_right: answer == 'y' })
  }

  trials
}

// What the page saved before it kept a record, after a game with these answers.
pub fn saved_game(answers: Str, earlier: Str? = none) -> Text {
  json.fill(
    `{"latest": {"trials": ?, "earlier": ?}}`,
    trials_of(answers),
    earlier.map(game => trials_of(game)),
  )
}

pub const record_key = "did-you-do-that-record"

// The record after these games, played one after another.
pub fn record_of(games: [Text]) -> Record {
  var record = Record()
  for answers in games { record.add(trials_of(answers, past: record.answers())) }
  record
}

// The answers of each game that's in the browser's storage.
pub fn saved_answers(tab: BrowserTab) -> List<Text> {
  record = json.try_decode<Record>(tab.stored(:local, record_key) else "") else panic("no record")
  record.games.map(game => game.trials.map(one => if one.is_right { "y" } else { "n" }).join(""))
}

pub fn open_with_record(games: [Text]) -> BrowserTab {
  tab = open_blank_tab()
  tab.store(:local, record_key, json.encode(record_of(games)))
  tab.visit("/")
  tab
}

pub fn open_with_history(saved: Str) -> BrowserTab {
  tab = open_blank_tab()
  tab.store(:local, "did-you-do-that", saved)
  tab.visit("/")
  tab
}

pub fn open_on_a_phone() -> BrowserTab {
  tab = open_blank_tab()
  tab.add_touch_screen()
  tab.resize(390, 740)
  tab.visit("/")
  tab
}
