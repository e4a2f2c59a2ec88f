// Plays a ladder with these answers, where "y" is a hit and "n" is a miss.
fn climb(answers: Str, start: Start = :afresh) -> List<Trial> {
  var trials = List<Trial>()
  for answer in answers.bytes {
    level = Level { ladder: :delay, rung: next_rung(trials, start) }
    trials.push(Trial { level, is_right: answer == 'y' })
  }

  trials
}

fn rungs(answers: Str, start: Start = :afresh) -> List<Int> {
  climb(answers, start).map(trial => Int(trial.level.rung))
}

expect rungs("yyyyyy") == [1, 3, 5, 7, 9, 10]
expect rungs("yyynyy") == [1, 3, 5, 7, 6, 7]
expect rungs("nyyyyy") == [1, 1, 2, 4, 6, 8]
expect rungs("ynnnnn") == [1, 3, 2, 1, 1, 1]

expect rungs("yyynny") == [1, 3, 5, 7, 6, 5]
expect rungs("yynnyn", start: :resumed(5)) == [5, 6, 8, 7, 6, 7]
expect rungs("nnnnnn", start: :resumed(10)) == [10, 9, 8, 7, 6, 5]
expect rungs("yyyyyy", start: :resumed(1)) == [1, 2, 4, 6, 8, 10]
expect rungs("yyynnn", start: :resumed(9)) == [9, 10, 10, 10, 9, 8]
expect rungs("yynnnn", start: :resumed(5)) == [5, 6, 8, 7, 6, 5]

test "every resumed game climbs as the rule says" {
  (first, pattern) = (each(1..=10), each(0..64))
  hits = List.filled_by(6, i => (pattern >> i) % 2 == 1)
  played =
    rungs(hits.map(is_hit => if is_hit { "y" } else { "n" }).join(""), start: :resumed(first))
  var rung = first, run_of_hits = 0
  for i, is_hit in hits {
    expect played[i] == rung
    run_of_hits = if is_hit { run_of_hits + 1 } else { 0 }
    rung = if is_hit { min(10, rung + min(2, run_of_hits)) } else { max(1, rung - 1) }
  }
}

expect start_on(:delay, []) == :afresh
expect start_on(:delay, climb("yyynny")) == :resumed(5)
expect start_on(:delay, climb("nnnnnn")) == :resumed(1)

expect limit_of([]) == 0
expect limit_of(climb("nnnnnn")) == 0
expect limit_of(climb("yyyyyy")) == 10
expect limit_of(climb("yyynnn", start: :resumed(9))) == 10
expect limit_of(climb("yynnnn", start: :resumed(5))) == 5
expect limit_of(climb("ynnnnn", start: :resumed(5))) == 0
expect limit_of(climb("ynynnn")) == 0

expect range_of([]) == Range { low: 0, high: 10 }
expect range_of(climb("yyynny")) == Range { low: 5, high: 6 }
expect range_of(climb("yynnyn", start: :resumed(5))) == Range { low: 6, high: 6 }
expect range_of(climb("nnnnnn", start: :resumed(10))) == Range { low: 0, high: 5 }

test "a range spans any rungs between its ends that explain less" {
  trials = climb("yyyyyy") + climb("yyynny")
  expect answers_explained(trials, 10) == 10 and answers_explained(trials, 6) == 8
  expect limit_of(trials) == 10 and range_of(trials) == Range { low: 5, high: 10 }
}

test "a rung that was both hit and missed isn't credited" { expect limit_of(climb("yyynyy")) == 6 }

test "one early slip doesn't outweigh five hits" { expect limit_of(climb("nyyyyy")) == 8 }

test "six rounds find a steady player's limit, or the rung below it" {
  true_limit = each(0..=10)
  var trials = List<Trial>()
  for _ in 0..6 {
    rung = next_rung(trials)
    trials.push(Trial { level: Level { ladder: :delay, rung }, is_right: rung <= true_limit })
  }

  expect true_limit - 1 <= limit_of(trials) <= true_limit
}

test "the ladders' ends" {
  expect Level { ladder: :delay, rung: 1 }.twist() == Twist { delay_ticks: 20 }
  expect Level { ladder: :interference, rung: 2 }.twist() == Twist { interference: 16 }
  expect Level { ladder: :interference, rung: 10 }.twist()
    == Twist { interference: 80, bluffs: true }
  expect Level { ladder: :both, rung: 3 }.twist()
    == Twist { delay_ticks: 42, interference: 18, bluffs: true }
}
