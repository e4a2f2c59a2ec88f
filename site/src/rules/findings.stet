// What the final chart shows.
import ./ladder { Ladder, Level, Limit, Trial, limit_of, top_rung, trials_on }

// A limit is open if the player never missed at it or above it, so their real one may be higher.
pub data Finding { ladder: Ladder, limit: Limit, is_open: Bool }

pub fn finding_on(ladder: Ladder, trials: [Trial]) -> Finding {
  climb = trials_on(ladder, trials)
  limit = limit_of(climb)
  Finding { ladder, limit, is_open: climb.all(trial => trial.is_right or trial.level.rung < limit) }
}

// All the answers at one level, which share a spot on the chart.
pub data Mark { key level: Level, hits: Int, misses: Int }

pub fn marks_of(trials: [Trial]) -> List<Mark> {
  var marks = List<Mark>()
  for ladder in Ladder.all {
    for rung in 1..=top_rung {
      level = Level { ladder, rung }
      hits = trials.count(trial => trial.level == level and trial.is_right)
      misses = trials.count(trial => trial.level == level and not trial.is_right)
      if hits + misses > 0 { marks.push(Mark { level, hits, misses }) }
    }
  }

  marks
}

// The three limits added up, from 0 to 30.
pub fn total_rungs(trials: [Trial]) -> Int {
  Ladder.all.sum(ladder => Int(finding_on(ladder, trials).limit))
}

pub table rank(rungs: Int) -> Str {
  0..=5   => "Innocent bystander"
  6..=12  => "Person of interest"
  13..=19 => "Prime suspect"
  20..=26 => "Puppeteer"
  else    => "Ghost in the machine"
}
