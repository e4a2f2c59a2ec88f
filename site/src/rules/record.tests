import ./ladder { Ladder, Level }

// A game in which the first `hits` answers are right.
fn answers(hits: Int) -> Answers {
  List.filled_by(scored_rounds, i => {
    Trial { level: Level { ladder: Ladder.all[i % 3], rung: 1 }, is_right: i < hits }
  })
}

fn scores(record: Record) -> List<Int> {
  record.games.map(game => Int(game.trials.count(trial => trial.is_right)))
}

test "an eleventh game drops the oldest" {
  var record = Record()
  for hits in 1..=10 { record.add(answers(hits)) }
  expect scores(record) == [1, 2, 3, 4, 5, 6, 7, 8, 9, 10]
  record.add(answers(11))
  expect scores(record) == [2, 3, 4, 5, 6, 7, 8, 9, 10, 11]
}

test "the game before is the kept one before it, even among identical games" {
  var record = Record()
  games = List.filled_by(11, _ => record.add(answers(0)))
  expect record.game_before(games[10]) == games[9] and record.game_before(games[2]) == games[1]
  expect record.game_before(games[1]) is none and record.game_before(games[0]) is none
}

test "a saved record reads back, unless it has a game twice" {
  var record = Record()
  for hits in 0..2 { record.add(answers(hits)) }
  text = json.encode(record)
  expect json.try_decode<Record>(text) == record
  expect json.try_decode<Record>(text.replace(`"id":1`, `"id":0`)) is none
}

test "the pooled answers are those of the kept games" {
  var record = Record()
  expect record.answers() == []
  for hits in 1..=11 { record.add(answers(hits)) }
  expect record.answers().size == 180 and record.answers().count(trial => trial.is_right) == 65
}

// A tab may ask to forget any game that there has ever been.
type Change = finish(Answers) | forget(which: u8)

test "the record matches a plain list, however games come and go" (changes: [Change], full: Bool) {
  var record = Record(), ever = List<Game>(), kept = List<Int>()
  for change in List.filled(if full { 10 } else { 0 }, Change.finish(answers(0))) + changes {
    match change {
      :finish(trials) => {
        kept.push(ever.size)
        if kept.size == 11 { _ = kept.remove(0) }
        ever.push(record.add(trials))
      }
      :forget(which) => if which < ever.size {
        kept.retain(number => number != which)
        record.forget(ever[which])
      }
    }

    expect record.games == kept.map(number => ever[number])
  }
}
