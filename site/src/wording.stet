// Puts delays and interference into words.
import ./rules/findings { Finding, finding_on, rank, total_rungs }
import ./rules/ladder { Ladder, Limit, Trial, trials_on }
import ./rules/track { tick_ms }
import ./rules/twist { Twist }

pub fn seconds(ms: Int) -> Text { "{(F64(ms) / 1_000.0).round_to(2)}s" }

pub fn hint(twist: Twist) -> Str {
  if twist.bluffs {
    "If you hold still now, yours will bluff. Try a move that they haven’t seen."
  } else {
    "Wiggle, watch, then pick a box. If you stop, yours slows down and the replays carry on."
  }
}

// How the obedient finger behaved, to end a sentence with.
pub fn manner(twist: Twist) -> Text {
  late = "{seconds(twist.delay_ticks * tick_ms)} late"
  meddled = "turned by {twist.interference}° and with {twist.interference}% its own ideas"
  if twist.interference == 0 { return late }
  if twist.delay_ticks == 0 { meddled } else { "{late}, {meddled}" }
}

pub fn amount(ladder: Ladder, rung: Limit) -> Text {
  delay = seconds(ladder.delay_ms_at(rung))
  interference = "{ladder.interference_at(rung)}%"
  match ladder {
    :delay => delay
    :interference => interference
    :both => "{delay} with {interference}"
  }
}

pub fn finding(found: Finding) -> Text {
  if found.limit == 0 {
    return "under {amount(found.ladder, found.lowest_played else 1)}"
  }

  limit = amount(found.ladder, found.limit)
  if found.is_open { "at least {limit}" } else { limit }
}

pub fn doubt(found: Finding) -> Text? {
  if found.range.low == found.range.high { return none }
  "Could be {amount(found.ladder, found.range.low)} to {amount(found.ladder, found.range.high)}"
}

fn limit_on(ladder: Ladder, trials: [Trial]) -> Text {
  "{ladder.title}: {finding(finding_on(ladder, trials))}"
}

pub fn limits(trials: [Trial]) -> Text {
  Ladder.all.map(ladder => limit_on(ladder, trials)).join(", ")
}

pub fn score(trials: [Trial]) -> Text {
  "You found your box in {trials.count(trial => trial.is_right)} of {trials.size} rounds."
}

pub fn small_print(trials: [Trial]) -> Text {
  rounds = trials.size / Ladder.all.size
  count = if rounds == 6 { "six" } else { "{rounds}" }
  "Each limit rests on {count} rounds, and one guess in five is lucky, so take it lightly."
}

// The result, as text to send to a friend. Games that are pooled have too many squares to send.
pub fn brag(trials: [Trial], pooled_games: Int?) -> Text {
  var text = "Did You Do That? {rank(total_rungs(trials))}"
  if pooled_games is some(count) { text.add("\nOver {count.with_noun("game", "games")}") }
  for ladder in Ladder.all {
    text.add("\n")
    if pooled_games is none {
      squares = trials_on(ladder, trials).map(trial => if trial.is_right { "🟩" } else { "⬛" })
      text.add("{squares.join("")} ")
    }

    text.add(limit_on(ladder, trials))
  }

  text
}

expect manner(Twist { interference: 8 }) == "turned by 8° and with 8% its own ideas"

expect manner(Twist { delay_ticks: 42, interference: 18 })
  == "0.42s late, turned by 18° and with 18% its own ideas"

expect seconds(140) == "0.14s" and seconds(2_000) == "2s" and seconds(0) == "0s"
