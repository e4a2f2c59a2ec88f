fn trial(ladder: Ladder, rung: Int, is_right: Bool) -> Trial {
  Trial { level: Level { ladder, rung }, is_right }
}

test "each ladder's finding comes from its own trials" {
  trials = [
    trial(:delay, 3, true), trial(:both, 5, true), trial(:both, 7, false),
    trial(:interference, 1, false),
  ]
  expect finding_on(:delay, trials) == Finding {
    ladder: :delay,
    limit: 3,
    range: Range { low: 0, high: 10 },
    is_open: true,
    lowest_played: 3,
  }

  expect finding_on(:both, trials) == Finding {
    ladder: :both,
    limit: 5,
    range: Range { low: 0, high: 10 },
    is_open: false,
    lowest_played: 5,
  }

  expect finding_on(:interference, trials) == Finding {
    ladder: :interference,
    limit: 0,
    range: Range { low: 0, high: 10 },
    is_open: false,
    lowest_played: 1,
  }

  expect total_rungs(trials) == 8
}

test "a slip on an easy rung leaves the limit open, but a miss at the limit doesn't" {
  hits = [trial(:delay, 4, true), trial(:delay, 4, true), trial(:delay, 4, true)].list()
  expect finding_on(:delay, hits + [trial(:delay, 1, false)]).is_open
  expect not finding_on(:delay, hits + [trial(:delay, 4, false)]).is_open
}

test "every answer is in exactly one mark" (trials: [Trial]) {
  marks = marks_of(trials)
  expect marks.sum(mark => mark.hits) == trials.count(one => one.is_right)
  expect marks.sum(mark => mark.hits + mark.misses) == trials.size
  for one in trials { expect marks.count(mark => mark.level == one.level) == 1 }
}

expect green_degrees(1, 1) == 180 and green_degrees(1, 7) == 45 and green_degrees(15, 2) == 317
expect green_degrees(1, 59) == 30 and green_degrees(59, 1) == 330

test rank {
  0  => "Innocent bystander"
  5  => "Innocent bystander"
  6  => "Person of interest"
  12 => "Person of interest"
  13 => "Prime suspect"
  19 => "Prime suspect"
  20 => "Puppeteer"
  26 => "Puppeteer"
  27 => "Ghost in the machine"
  30 => "Ghost in the machine"
}
