// What the final chart shows.
import ./ladder {
  Ladder, Level, Limit, Range, Rung, Trial, a_limit_is_earned, limit_of, range_of, top_rung,
  trials_on,
}

// A limit is open if the player never missed at it or above it, so their real one may be higher.
pub data Finding { ladder: Ladder, limit: Limit, range: Range, is_open: Bool, lowest_played: Rung? }

pub fn finding_on(ladder: Ladder, trials: [Trial]) -> Finding {
  claim result.ladder == ladder
  claim result.limit == limit_of(trials.filter(trial => trial.level.ladder == ladder))
  claim result.range == range_of(trials.filter(trial => trial.level.ladder == ladder))
  claim result.range.low <= result.limit <= result.range.high

  // Nobody is credited on one ladder for what they did on another.
  claim result.limit == 0 or any trial in trials {
    trial.is_right and trial.level.ladder == ladder and trial.level.rung == result.limit
  }

  claim result.is_open == every trial in trials {
    trial.level.ladder != ladder or trial.is_right or trial.level.rung < result.limit
  }

  climb = trials_on(ladder, trials)
  limit = limit_of(climb)
  proof a_limit_is_earned(climb)
  Finding {
    ladder,
    limit,
    range: range_of(climb),
    is_open: climb.all(trial => trial.is_right or trial.level.rung < limit),
    lowest_played: climb.map(trial => trial.level.rung).min(),
  }
}

// All the answers at one level, which share a spot on the chart.
pub data Mark { key level: Level, hits: Int, misses: Int }

spec fn is_true_to(mark: Mark, trials: [Trial]) -> Bool {
  mark.hits == trials.count(trial => trial.level == mark.level and trial.is_right)
    and mark.misses == trials.count(trial => trial.level == mark.level and not trial.is_right)
    and mark.hits + mark.misses > 0
}

pub fn marks_of(trials: [Trial]) -> List<Mark> {
  claim every mark in result { is_true_to(mark, trials) }
  claim every trial in trials {
    any mark in result { mark.level == trial.level }
  }

  // No level has two marks, so no answer is on the chart twice.
  claim every later in 0..result.size {
    every earlier in 0..later { result[earlier].level != result[later].level }
  }

  var marks = List<Mark>()
  for done, ladder in Ladder.all {
    for rung in 1..=top_rung {
      invariant every trial in trials {
        (Int(trial.level.ladder), trial.level.rung) >= (done, rung)
          or any mark in marks { mark.level == trial.level }
      }

      invariant every mark in marks { (Int(mark.level.ladder), mark.level.rung) < (done, rung) }

      level = Level { ladder, rung }
      hits = trials.count(trial => trial.level == level and trial.is_right)
      misses = trials.count(trial => trial.level == level and not trial.is_right)
      if hits + misses > 0 { marks.push(Mark { level, hits, misses }) }
    }
  }

  marks
}

// A thinner slice would be hard to see on a phone.
const sliver_degrees = 30

// How much of a mark is green, if it has both hits and misses.
pub fn green_degrees(hits: Int, misses: Int) -> Int {
  require hits > 0 and misses > 0

  // It's the hits' share to within a degree, unless that would leave either kind under a twelfth.
  spec count = hits + misses
  claim if 12 * hits < count {
    result == 30
  } else if 12 * misses < count {
    result == 330
  } else {
    (result * count - 360 * hits).abs() < count
  }

  // Neither kind is ever hidden, and a mark that's mostly misses is never mostly green.
  claim 30 <= result <= 330
  claim if hits < misses { result < 180 } else { result >= 180 }

  (360 * hits / (hits + misses)).clamp(sliver_degrees, 360 - sliver_degrees)
}

const close_up_rung = 5

// The rung at which the chart's axes end. Low limits would crowd into the corner of a full chart.
pub fn chart_top(trials: [Trial], earlier: [Trial]) -> Rung {
  spec is_low = (every trial in trials { trial.level.rung <= 5 })
    and every ladder in Ladder.all { finding_on(ladder, earlier).limit <= 5 }
  claim result == if is_low { 5 } else { 10 }

  // No mark or outline is ever off the chart.
  claim every trial in trials { trial.level.rung <= result }
  claim every ladder: Ladder {
    finding_on(ladder, trials).limit <= result and finding_on(ladder, earlier).limit <= result
  }

  fits = trials.all(trial => trial.level.rung <= close_up_rung)
    and Ladder.all.all(ladder => finding_on(ladder, earlier).limit <= close_up_rung)
  if fits { close_up_rung } else { top_rung }
}

// The three limits added up, from 0 to 30.
pub fn total_rungs(trials: [Trial]) -> Int {
  Ladder.all.sum(ladder => Int(finding_on(ladder, trials).limit))
}

pub table rank(rungs: Int) -> Str {
  0..=5   => "Innocent bystander"
  6..=12  => "Person of interest"
  13..=19 => "Prime suspect"
  20..=26 => "Puppeteer"
  else    => "Ghost in the machine"
}
