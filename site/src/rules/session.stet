// A whole game, from its first round to its last.
import random { Rng }
import ./habits { Habits }
import ./ladder { Ladder, Level, Trial, next_rung, start_on, trials_on }
import ./point { Point }
import ./round { BoxId, Outcome, Round }
import ./track { Recording }

// That's six for each ladder.
pub const scored_rounds = 18

// No box is picked if the player had no idea, or if the time ran out on too little movement.
pub data Verdict { outcome: Outcome, pick: BoxId? }

pub type Session {
  pub readonly trials: List<Trial>,
  pub readonly level: Level,
  pub readonly round: Round,
  // This is none until the round has been decided.
  pub readonly verdict: Verdict?,
  // The record's answers, as they stood when the first round began.
  past: List<Trial>,
  habits: Habits,
  rng: Rng,
}
  // Which way a game goes, and where it starts, never change.
  claim every method { @past == old @past }
  // A round is played at the level that it's scored at.
  claim @round.twist == @level.twist()
  // While it's being played, its decoys are matched to all that the boxes remember.
  claim if @verdict is none { @round.speed == @habits.usual_speed() }
  claim @trials.size < scored_rounds or (@trials.size == scored_rounds and @verdict is not none)
  // Only scored rounds move the ladders on, so an unscored level is dealt again.
  claim if @verdict is none or @verdict?.outcome == :unscored {
    @level == level_after(@trials, @past)
  }
  // The ladders take turns, so a whole game has six rounds on each.
  claim every i, trial in @trials { trial.level.ladder == Ladder.all[i % 3] }
  // What the player is told is what goes on the chart.
  claim if @verdict is some(verdict) {
    if verdict.outcome == :unscored {
      not @round.evidence().is_telling()
    } else {
      verdict.outcome == @round.judge(verdict.pick)
        and @trials.last() == Trial { level: @level, is_right: verdict.outcome == :right }
    }
  }

fn level_after(trials: [Trial], past: [Trial]) -> Level {
  claim result.ladder == Ladder.all[trials.size % 3]
  claim result.rung == next_rung(trials_on(result.ladder, trials), start_on(result.ladder, past))

  ladder = Ladder.all[trials.size % Ladder.all.size]
  Level { ladder, rung: next_rung(trials_on(ladder, trials), start_on(ladder, past)) }
}

// For claims: the round that `rng` deals, and the random numbers that are left for later rounds.
fn dealt(level: Level, habits: Habits, take rng: Rng) -> (Round, Rng) {
  round = Round(level.twist(), habits, edit rng)
  (round, rng)
}

// For claims: the round, one tick later.
fn ticked(take round: Round, hand: Point) -> Round {
  round.tick(hand)
  round
}

pub fn Session.new(take warm_up: Recording, seed: Int, past: [Trial] = []) -> Session {
  claim result.trials.is_empty() and result.verdict is none and result.past == past
  claim result.habits.recordings == [warm_up]
  claim (result.round, result.rng) == dealt(result.level, result.habits, random.new(seed))

  var rng = random.new(seed)
  habits = Habits(warm_up)
  level = level_after([], past)
  round = Round(level.twist(), habits, edit rng)
  Session { trials: [], level, round, verdict: none, past, habits, rng }
}

pub fn Session.is_finished(self) -> Bool { @trials.size == scored_rounds }

// This round's verdict, if it has been scored.
pub fn Session.scored_verdict(self) -> Verdict? {
  verdict = try @verdict
  if verdict.outcome == :unscored { none } else { verdict }
}

// This counts from 1, and an unscored round has the same number as the one that replaces it.
pub fn Session.round_number(self) -> Int {
  if @scored_verdict() is none { @trials.size + 1 } else { @trials.size }
}

pub fn Session.tick(edit self, hand: Point) {
  claim @trials == old @trials and @habits == old @habits and @rng == old @rng
  claim @round == if old @verdict is none { ticked(old @round, hand) } else { old @round }

  // Time alone decides a round only when it has run out on too little movement.
  claim @verdict
    == if old @verdict is none and @round.is_over() and not @round.evidence().is_telling() {
      some(Verdict { outcome: :unscored, pick: none })
    } else {
      old @verdict
    }

  if @verdict is not none { return }
  @round.tick(hand)

  // There's no point in asking for a pick that can't be scored.
  if @round.is_over() and not @round.evidence().is_telling() {
    @verdict = Verdict { outcome: :unscored, pick: none }
  }
}

// Only a round's first pick counts, and only if there was enough movement. `box` is none for
// "No idea".
pub fn Session.pick(edit self, box: BoxId?) {
  spec counts = old @verdict is none and old @round.evidence().is_telling()
  spec trial = Trial { level: old @level, is_right: box == old @round.obedient }
  claim @trials == if counts { old @trials + [trial] } else { old @trials }
  claim counts or @habits == old @habits
  claim if counts {
    (earlier, now) = (old @habits.recordings, @habits.recordings)
    now.last()?.track == @round.evidence()
      and now[..now.size - 1] == earlier[max(0, earlier.size - 3)..]
  }

  claim @round == old @round and @rng == old @rng
  claim if old @verdict is none {
    @verdict is some(verdict) and verdict.pick == box
  } else {
    identical(self, old self)
  }

  // Nobody gains a hit by saying that they have no idea.
  claim if box is none {
    @trials.count(one => one.is_right) == (old @trials).count(one => one.is_right)
  }

  if @verdict is not none { return }
  outcome = @round.judge(box)
  @verdict = Verdict { outcome, pick: box }
  if outcome == :unscored { return }

  @habits.learn(Recording.of(@round.evidence()) else panic("a telling track has many points"))
  @trials.push(Trial { level: @level, is_right: outcome == :right })
}

// After an unscored round, this deals the same level afresh.
pub fn Session.deal_next(edit self) {
  claim @trials == old @trials and @habits == old @habits

  // Each deal takes up the game's random numbers where the last one left off.
  claim if old @verdict is not none and not @is_finished() {
    @verdict is none and (@round, @rng) == dealt(@level, @habits, old @rng)
  }

  claim if old @verdict?.outcome == :unscored { @level == old @level }

  // A round can't be dodged by asking for another.
  claim if old @verdict is none { identical(self, old self) }

  if @verdict is none or @is_finished() { return }
  @level = level_after(@trials, @past)
  @round = Round(@level.twist(), @habits, edit @rng)
  @verdict = none
}
