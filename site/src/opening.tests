// Opens the page with games already saved, for page tests. A game is written as its 18 answers,
// where "y" is a hit and "n" is a miss.
import json
import test_tabs { BrowserTab, open_blank_tab }
import ./playing { show_record }
import ./rules/ladder { Ladder, Level, Trial, next_rung, start_on, trials_on }
import ./rules/record { Record }

// Gives the same six answers on all three ladders.
pub fn on_each(answers: Str) -> Text {
  answers.bytes.map(answer => "{Char(answer)}".repeat(3)).join("")
}

pub const perfect = "y".repeat(18)
pub const hopeless = "n".repeat(18)

// The ladders take turns, so every third answer is for the same one. These climb as follows.
//   Delay:        1y 3y 5y 7y 9y 10y
//   Interference: 1y 3y 5n 4n 3y 4n
//   Both:         1n 1y 2y 4y 6n 5n
pub const uneven = "yyn" + "yyy" + "yny" + "yny" + "yyn" + "ynn"

// Their limits are rung 5 and then rung 6.
pub const two_games: List<Text> = [on_each("yyynny"), on_each("yynnyn")]

fn trials_of(answers: Str, past: [Trial] = []) -> List<Trial> {
  var trials = List<Trial>()
  for i, answer in answers.bytes {
    ladder = Ladder.all[i % 3]
    level = Level { ladder, rung: next_rung(trials_on(ladder, trials), start_on(ladder, past)) }
    trials.push(Trial { level, is_right: answer == 'y' })
  }

  trials
}

pub const record_key = "did-you-do-that-record"

// Saves the record of these games, played one after another, as another tab would.
pub fn store_record(tab: BrowserTab, games: [Text], is_heard: Bool = true) {
  var record = Record()
  for answers in games { record.add(trials_of(answers, past: record.answers())) }
  tab.store(:local, record_key, json.encode(record), is_heard)
}

// The answers of each game that's in the browser's storage.
pub fn saved_answers(tab: BrowserTab) -> List<Text> {
  record = json.try_decode<Record>(tab.stored(:local, record_key) else "") else panic("no record")
  record.games.map(game => game.trials.map(one => if one.is_right { "y" } else { "n" }).join(""))
}

pub const old_key = "did-you-do-that"

// What the page saved before it kept a record: a game and the one before, each begun on rung 1.
pub fn in_old_format(answers: Str, earlier: Str? = none) -> Text {
  json.fill(
    `{"latest": {"trials": ?, "earlier": ?}}`,
    trials_of(answers),
    earlier.map(game => trials_of(game)),
  )
}

// Opens the first screen, with a record of `games`, and with `old_save` under the old key.
pub fn open_page(
  games: [Text] = [],
  old_save: Str? = none,
  window: (Int, Int)? = none,
  has_touch: Bool = false,
) -> BrowserTab {
  tab = open_blank_tab()
  if has_touch { tab.add_touch_screen() }
  if window is some((width, height)) { tab.resize(width, height) }
  if not games.is_empty() { store_record(tab, games) }
  if old_save is some(text) { tab.store(:local, old_key, text) }
  tab.visit("/")
  tab
}

pub fn open_on_a_phone() -> BrowserTab { open_page(window: (390, 740), has_touch: true) }

// Opens the last screen, on All games.
pub fn open_record(
  games: [Text],
  window: (Int, Int)? = none,
  has_touch: Bool = false,
) -> BrowserTab {
  tab = open_page(games, window: window, has_touch: has_touch)
  show_record(tab)
  tab
}
