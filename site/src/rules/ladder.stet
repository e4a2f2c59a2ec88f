// How hard each round is, and what the answers say about the player's limits.
import json { Json }
import ./track { tick_ms }
import ./twist { Twist }

// The rounds climb these three in turn. The columns say what each rung adds.
pub table Ladder | title: Str     | added_ticks: Int | added_interference: Int {
  delay          | "Delay"        | 20               | 0
  interference   | "Interference" | 0                | 8
  both           | "Both at once" | 14               | 6
}

pub Ladder is Json

pub const top_rung = 10
pub type Rung = Int where 1 <= it <= top_rung

// The highest rung that a player can manage, which is 0 if they can't manage the first.
pub type Limit = Int where 0 <= it <= top_rung

// Below this rung, holding still gives the obedient box away.
const first_bluffing_rung = 3

pub fn Ladder.delay_ms_at(self, rung: Limit) -> Int { rung * @added_ticks * tick_ms }
pub fn Ladder.interference_at(self, rung: Limit) -> Int { rung * @added_interference }

pub const longest_delay_ms = Ladder.delay.delay_ms_at(top_rung)

pub data Level { ladder: Ladder, rung: Rung }
pub Level is Json

pub fn Level.twist(self) -> Twist {
  claim result.delay_ticks * tick_ms == @ladder.delay_ms_at(@rung)
  claim result.interference == @ladder.interference_at(@rung)
  claim result.bluffs == (@rung >= 3)

  Twist {
    delay_ticks: @rung * @ladder.added_ticks,
    interference: @ladder.interference_at(@rung),
    bluffs: @rung >= first_bluffing_rung,
  }
}

// A round that was scored.
pub data Trial { level: Level, is_right: Bool }
pub Trial is Json

pub fn trials_on(ladder: Ladder, trials: [Trial]) -> List<Trial> {
  trials.filter(trial => trial.level.ladder == ladder)
}

// A player who has a record takes up each ladder where they left off.
pub type Start = afresh | resumed(Rung)

// Takes one ladder's trials in this game. A miss drops a rung, and a hit climbs two after another
// hit, or one after a miss. A first hit climbs two in a fresh game, and one in a resumed one.
pub fn next_rung(trials: [Trial], start: Start = :afresh) -> Rung {
  claim if trials.is_empty() {
    result == if start is :resumed(rung) { rung } else { 1 }
  }

  claim if trials.last() is some(last) {
    if last.is_right {
      result > last.level.rung or result == top_rung
    } else {
      result < last.level.rung or result == 1
    }
  }

  last = trials.last() else return if start is :resumed(rung) { rung } else { 1 }
  climbs_two = if trials.size >= 2 { trials[trials.size - 2].is_right } else { start == :afresh }
  change = if not last.is_right { -1 } else if climbs_two { 2 } else { 1 }
  (last.level.rung + change).clamp(1, top_rung)
}

// `past` has the answers of all the kept games.
pub fn start_on(ladder: Ladder, past: [Trial]) -> Start {
  claim (result == :afresh) == past.is_empty()

  // Nobody is started above the first rung on one where they never found the box.
  claim if result is :resumed(rung) {
    rung == max(1, limit_of(past.filter(trial => trial.level.ladder == ladder)))
      and (rung == 1
        or any trial in past { trial.is_right and trial.level == Level { ladder, rung } })
  }

  if past.is_empty() { return :afresh }
  climb = trials_on(ladder, past)
  proof a_limit_is_earned(climb)
  :resumed(max(1, limit_of(climb)))
}

// How many answers would be as expected of someone who's right up to `limit`, and wrong beyond it.
fn answers_explained(trials: [Trial], limit: Int) -> Int {
  trials.count(trial => trial.is_right == (trial.level.rung <= limit))
}

fn is_found_on(trials: [Trial], rung: Int) -> Bool {
  trials.any(trial => trial.is_right and trial.level.rung == rung)
}

spec fn explains_the_most(trials: [Trial], rung: Int) -> Bool {
  every other in 0..=top_rung {
    answers_explained(trials, other) <= answers_explained(trials, rung)
  }
}

spec fn never_played_rung_1(trials: [Trial]) -> Bool {
  every trial in trials { trial.level.rung > 1 }
}

// Rung 1 wasn't played, and 0 ties with this rung, on which the box was found.
spec fn wins_a_tie_with_0(trials: [Trial], rung: Int) -> Bool {
  never_played_rung_1(trials)
    and explains_the_most(trials, 0)
    and explains_the_most(trials, rung)
    and any trial in trials { trial.is_right and trial.level.rung == rung }
}

// Takes one ladder's trials, and finds the limit that explains the most answers. A tie goes to the
// lowest, since a right answer may be a lucky guess. But if any rung wins a tie with 0, the limit
// is the lowest that does.
pub fn limit_of(trials: [Trial]) -> Limit {
  claim explains_the_most(trials, result)
  claim if any rung in 1..=top_rung { wins_a_tie_with_0(trials, rung) } {
    wins_a_tie_with_0(trials, result)
      and every lower in 0..result { not wins_a_tie_with_0(trials, lower) }
  } else {
    every lower in 0..result { not explains_the_most(trials, lower) }
  }

  skips_rung_1 = trials.all(trial => trial.level.rung > 1)
  var best: Limit = 0
  for limit in 1..=top_rung {
    gain = answers_explained(trials, limit) - answers_explained(trials, best)
    wins_a_tie = best == 0 and skips_rung_1 and is_found_on(trials, limit)
    if gain > 0 or (gain == 0 and wins_a_tie) { best = limit }
  }

  best
}

// The rungs that a limit could well be. Its ends are included.
pub data Range { low: Limit, high: Limit }

// Takes one ladder's trials, and finds the lowest and the highest rung that explain at most one
// answer fewer than the limit does.
pub fn range_of(trials: [Trial]) -> Range {
  spec best = answers_explained(trials, limit_of(trials))
  claim best - answers_explained(trials, result.low) <= 1
  claim best - answers_explained(trials, result.high) <= 1
  claim every rung in 0..=10 {
    result.low <= rung <= result.high or best - answers_explained(trials, rung) >= 2
  }

  claim result.low <= limit_of(trials) <= result.high

  limit = limit_of(trials)
  enough = answers_explained(trials, limit) - 1
  var low = limit, high = limit
  for rung in 0..=top_rung {
    if answers_explained(trials, rung) >= enough {
      low = min(low, rung)
      high = max(high, rung)
    }
  }

  Range { low, high }
}

// Nobody is credited with a rung on which they never found the box.
pub proof fn a_limit_is_earned(trials: [Trial]) {
  spec limit = limit_of(trials)
  claim limit == 0 or any trial in trials { trial.is_right and trial.level.rung == limit }
}

// The hits less the misses, on the rungs above `low` and up to `high`.
spec fn lead_between(trials: [Trial], low: Int, high: Int) -> Int {
  trials.count(trial => low < trial.level.rung <= high and trial.is_right)
    - trials.count(trial => low < trial.level.rung <= high and not trial.is_right)
}

// Luck doesn't carry anyone past rungs where they missed as often as they hit, and a slip doesn't
// hold them below rungs where they mostly hit. The one exception is a tie with 0, for someone who
// didn't play rung 1.
pub proof fn a_limit_weighs_hits_against_misses(trials: [Trial], other: Limit) {
  spec limit = limit_of(trials)
  spec is_spared_0 = lead_between(trials, 0, limit) == 0 and never_played_rung_1(trials)
  spec least_lead = if is_spared_0 { 0 } else { 1 }
  claim if other < limit { lead_between(trials, other, limit) >= least_lead }
  claim if other > limit { lead_between(trials, limit, other) <= 0 }

  raising_a_limit_gains_the_lead(trials, 0, limit)
  raising_a_limit_gains_the_lead(trials, min(limit, other), max(limit, other))
}

// Nobody is told that they can't manage the first rung without having played it, unless they missed
// more often than they hit on the way up to every rung where they found the box.
pub proof fn a_limit_of_0_is_deserved(trials: [Trial], hit: Trial) {
  require trials.has(hit) and hit.is_right
  require never_played_rung_1(trials)
  claim limit_of(trials) > 0 or lead_between(trials, 0, hit.level.rung) < 0

  raising_a_limit_gains_the_lead(trials, 0, hit.level.rung)
}

proof fn raising_a_limit_gains_the_lead(trials: [Trial], low: Limit, high: Limit) {
  require low <= high
  claim answers_explained(trials, high) - answers_explained(trials, low)
    == lead_between(trials, low, high)

  if trials.size > 0 {
    raising_a_limit_gains_the_lead(trials[..trials.size - 1], low, high)
  }
}

// Somebody who never missed is credited with the hardest rung that they tried.
pub proof fn a_perfect_climb_is_credited(trials: [Trial]) {
  require every trial in trials { trial.is_right }
  claim every trial in trials { trial.level.rung <= limit_of(trials) }
}
