// One round: five fingers, of which one obeys.
import random { Rng }
import ./habits { Habits }
import ./pace { Speed, keeps_pace }
import ./point { Point, squared_distance, two_short_steps }
import ./rover { gets_away, goes_places }
import ./track {
  Recording, Track, distance_along, least_step, telling_distance, telling_ticks, tick_ms,
}
import ./twist { Follower, Twist }

part round_proofs

pub const box_count = 5
pub type BoxId = Int where 0 <= it < box_count

// The fingers wave for ten seconds.
pub const round_ticks = 1_000

pub type Outcome = right | wrong | no_idea | unscored

pub type Round {
  pub readonly twist: Twist,
  pub readonly obedient: BoxId,
  // The player's usual speed when the round was dealt.
  pub readonly speed: Speed,
  // What each box would do if left alone. These are fixed before the round's first tick.
  routines: List<Recording>,
  // Where the hand has been at each tick, and where the obedient finger has.
  pub readonly hand: List<Point>,
  obeyed: List<Point>,
  follower: Follower,
}
  claim @routines.size == box_count and @follower.twist == @twist
  claim every routine in @routines {
    routine.track.steps() == round_ticks and keeps_pace(routine.track, @speed)
  }
  claim every routine in @routines { goes_places(routine.track.points) }
  claim 1 <= @hand.size <= round_ticks + 1 and @obeyed.size == @hand.size
  // The only movement that counts is from this round, and has had time to get through the delay.
  claim @follower.heard.steps() <= max(0, @hand.size - 1 - @twist.delay_ticks)
  claim @follower.heard.points[0] == @hand[0]
  claim every point in @follower.heard.points { @hand.has(point) }
  claim @hand[0] == Point {}
  claim is_heard(@hand[..max(1, @hand.size - @twist.delay_ticks)], @follower.heard.points)
  claim is_timed(@hand[..max(1, @hand.size - @twist.delay_ticks)], @follower.heard)

// In how many ticks the hand went at least `distance`.
pub spec fn moves(hand: [Point], distance: Int) -> Int {
  if hand.size < 2 { return 0 }
  is_a_move = squared_distance(hand[hand.size - 1], hand[hand.size - 2]) >= distance * distance
  moves(hand[..hand.size - 1], distance) + (if is_a_move { 1 } else { 0 })
}

// Whether `heard` has every clear movement of the hand, and nothing from when it was still.
spec fn is_heard(hand: [Point], heard: [Point]) -> Bool {
  require hand.size >= 1 and heard.size >= 1

  moves(hand, 2 * least_step) <= heard.size - 1 <= moves(hand, 1)
    and squared_distance(hand[hand.size - 1], heard[heard.size - 1]) < least_step * least_step
    and every place in hand {
      any point in heard { squared_distance(place, point) < least_step * least_step }
    }
}

// The farthest that a hand went in any one tick.
pub spec fn top_speed(hand: [Point]) -> Int {
  claim result >= 0

  if hand.size < 2 { return 0 }
  max(top_speed(hand[..hand.size - 1]), hand[hand.size - 1].units_to(hand[hand.size - 2]))
}

// Whether `heard` has seen all of the hand's path, and makes it out to be no faster than it was.
spec fn is_timed(hand: [Point], heard: Track) -> Bool {
  require hand.size >= 1

  heard.last_seen == hand[hand.size - 1] and heard.travel <= heard.steps() * top_speed(hand)
}

// The hand starts each round in the middle.
pub fn Round.new(twist: Twist, habits: Habits, edit rng: Rng) -> Round {
  claim result.twist == twist and result.hand == [Point {}]
  claim result.speed == habits.usual_speed()
  claim every box in 0..box_count { result.finger(box) == result.routines[box].at(0) }

  // The routines are turned as far as the hand will be, so that a turned finger doesn't stand out.
  claim before Habits.routines(turn: turn) { turn == twist.interference }

  routines = habits.routines(box_count, round_ticks, twist.interference, edit rng)
  obedient = rng.below(box_count)
  Round {
    twist,
    obedient,
    speed: habits.usual_speed(),
    hand: [Point {}],
    obeyed: [routines[obedient].at(0)],
    routines,
    follower: Follower(twist, turns_clockwise: rng.chance(0.5)),
  }
}

pub fn Round.ticks(self) -> Int { @hand.size - 1 }
pub fn Round.is_over(self) -> Bool { @ticks() == round_ticks }

// For claims: the follower, one tick later.
fn after_hearing(take follower: Follower, hand: Point, coming: [Point]) -> Follower {
  require coming.size <= follower.twist.delay_ticks

  follower.hear(hand, coming)
  follower
}

pub fn Round.tick(edit self, hand: Point) {
  claim @obedient == old @obedient and @routines == old @routines and @twist == old @twist
  claim @speed == old @speed
  claim @hand == if old @is_over() { old @hand } else { old @hand + [hand] }

  // The obedient finger is made of the hand, late by exactly the delay, and its own box's routine.
  // What the hand has done since then only warns it of a rest.
  claim if not old @is_over() {
    late = max(0, @ticks() - @twist.delay_ticks)
    own = @routines[@obedient].at(@ticks())
    @follower == after_hearing(old @follower, @hand[late], @hand[late + 1..])
      and @obeyed == old @obeyed + [@follower.finger(@hand[late], own)]
  }

  // A box that bluffs is drifting off by the last movement before a rest, if its delay is long
  // enough for it to have seen the whole 0.15 seconds.
  claim if not old @is_over() and @twist.bluffs and 15 <= @twist.delay_ticks < @ticks() {
    late = @ticks() - @twist.delay_ticks
    if (every tick in late + 1..=late + 15 {
      not @hand[tick].is_away_from(@evidence().end(), 30)
    }) {
      @follower.attention == max(0, old @follower.attention - 2)
    }
  }

  if @is_over() { return }
  now = @ticks() + 1
  spec (arrived, heard) = (@hand[..max(1, now - @twist.delay_ticks)], @follower.heard)
  @hand.push(hand)
  then = max(0, now - @twist.delay_ticks)
  delayed = @hand[then]
  @follower.hear(delayed, coming: @hand[then + 1..])
  proof if now > @twist.delay_ticks {
    hearing_keeps_up(arrived, heard.points, delayed)
    timing_keeps_up(arrived, heard, delayed, @follower.heard)
  }

  @obeyed.push(@follower.finger(delayed, own: @routines[@obedient].at(now)))
}

pub fn Round.finger_at(self, box: BoxId, tick: Int) -> Point {
  require 0 <= tick <= @ticks()

  if box == @obedient { @obeyed[tick] } else { @routines[box].at(tick) }
}

pub fn Round.finger(self, box: BoxId) -> Point { @finger_at(box, @ticks()) }

pub fn Round.path_of(self, box: BoxId) -> List<Point> {
  List.filled_by(@hand.size, tick => @finger_at(box, tick))
}

// The movement that the obedient finger has acted on.
pub fn Round.evidence(self) -> read Track { @follower.heard }

// `pick` is none for "No idea".
pub fn Round.judge(self, pick: BoxId?) -> Outcome {
  claim (result == :unscored) == not @evidence().is_telling()
  claim (result == :right) == (@evidence().is_telling() and pick == @obedient)
  claim (result == :no_idea) == (@evidence().is_telling() and pick is none)

  if not @evidence().is_telling() { return :unscored }
  if pick is none { return :no_idea }
  if pick == @obedient { :right } else { :wrong }
}
