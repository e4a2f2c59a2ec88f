// Plays a ladder with these answers, where "y" is a hit and "n" is a miss.
fn climb(answers: Str) -> List<Trial> {
  var trials = List<Trial>()
  for answer in answers.bytes {
    level = Level { ladder: :delay, rung: next_rung(trials) }
    trials.push(Trial { level, is_right: answer == 'y' })
  }

  trials
}

fn rungs(answers: Str) -> List<Int> { climb(answers).map(trial => Int(trial.level.rung)) }

expect rungs("yyyyyy") == [1, 3, 5, 7, 9, 10]
expect rungs("yyynyy") == [1, 3, 5, 7, 6, 7]
expect rungs("nyyyyy") == [1, 1, 2, 4, 6, 8]
expect rungs("ynnnnn") == [1, 3, 2, 1, 1, 1]

expect limit_of([]) == 0
expect limit_of(climb("nnnnnn")) == 0
expect limit_of(climb("yyyyyy")) == 10

test "a rung that was both hit and missed isn't credited" { expect limit_of(climb("yyynyy")) == 6 }

test "one early slip doesn't outweigh five hits" { expect limit_of(climb("nyyyyy")) == 8 }

test "six rounds find a steady player's limit, or the rung below it" {
  true_limit = each(0..=10)
  var trials = List<Trial>()
  for _ in 0..6 {
    rung = next_rung(trials)
    trials.push(Trial { level: Level { ladder: :delay, rung }, is_right: rung <= true_limit })
  }

  expect true_limit - 1 <= limit_of(trials) <= true_limit
}

test "the ladders' ends" {
  expect Level { ladder: :delay, rung: 1 }.twist() == Twist { delay_ticks: 20 }
  expect Level { ladder: :interference, rung: 2 }.twist() == Twist { interference: 16 }
  expect Level { ladder: :interference, rung: 10 }.twist()
    == Twist { interference: 80, bluffs: true }
  expect Level { ladder: :both, rung: 3 }.twist()
    == Twist { delay_ticks: 42, interference: 18, bluffs: true }
}
