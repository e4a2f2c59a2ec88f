// What a player can rely on in any round. The prover checks all of this, and none of it runs.
part of round

// Two rounds with the same deal show the same decoys, however differently the hand has moved.
pub proof fn decoys_ignore_the_hand(one: Round, other: Round, box: BoxId) {
  require one.routines == other.routines and one.obedient == other.obedient
  require one.ticks() == other.ticks() and box != one.obedient
  claim one.finger(box) == other.finger(box)
}

// The obedient finger takes nothing from a decoy's routine, so it never moves as a decoy's twin.
pub fn obedient_finger_ignores_the_decoys(take one: Round, take other: Round, hand: Point) -> Bool {
  require one.obedient == other.obedient and one.hand == other.hand
  require one.follower == other.follower and one.obeyed == other.obeyed
  require one.routines[one.obedient] == other.routines[other.obedient]
  claim result

  one.tick(hand)
  other.tick(hand)
  one.finger(one.obedient) == other.finger(other.obedient)
}

// A decoy moves in every tick, even if the hand doesn't.
pub proof fn decoys_keep_moving(round: Round, box: BoxId, tick: Size) {
  require box != round.obedient and tick < round.ticks()
  claim round.finger_at(box, tick + 1).is_away_from(round.finger_at(box, tick), 30)
}

// It doesn't just quiver. In any two seconds, it gets a tenth of the reach's radius from where it
// was.
pub proof fn decoys_go_places(round: Round, box: BoxId, start: Size) {
  require box != round.obedient and start + 200 <= round.ticks()
  claim any tick in start..=start + 200 {
    round.finger_at(box, tick).is_away_from(round.finger_at(box, start), 1_000)
  }

  prove gets_away(round.routines[box].track.points, start)
  prove every tick in start..=start + 200 {
    round.finger_at(box, tick) == round.routines[box].track.points[tick]
  }
}

// How far a finger has gone by `tick`, with each step to the nearest unit.
pub spec fn Round.distance_gone(self, box: BoxId, tick: Int) -> Int {
  require 0 <= tick <= @ticks()

  if tick == 0 { return 0 }
  @distance_gone(box, tick - 1) + @finger_at(box, tick).units_to(@finger_at(box, tick - 1))
}

// Whenever the player picks, a decoy has gone as far as the usual speed would have taken it, give
// or take a quarter of a second's worth. Over a whole round, that's 2.5%.
pub proof fn decoys_go_at_the_usual_speed(round: Round, box: BoxId, tick: Size) {
  require box != round.obedient and tick <= round.ticks()
  claim (round.distance_gone(box, tick) - round.speed * tick).abs() * tick_ms <= 250 * round.speed

  a_decoy_goes_along_its_routine(round, box, tick)
}

proof fn a_decoy_goes_along_its_routine(round: Round, box: BoxId, tick: Size) {
  require box != round.obedient and tick <= round.ticks()
  claim round.distance_gone(box, tick) == distance_along(round.routines[box].track.points, tick)

  if tick > 0 { a_decoy_goes_along_its_routine(round, box, tick - 1) }
}

// A round never teaches the decoys a speed that the hand didn't reach in it, unless that's their
// slowest.
pub proof fn decoys_never_outrun_the_hand(round: Round, habits: Habits) {
  require habits.recordings.size == 1 and habits.recordings[0].track == round.evidence()
  claim habits.usual_speed() <= max(32, top_speed(round.arrived()))

  an_average_is_at_most_the_top(
    habits.usual_speed(),
    round.evidence().travel,
    round.evidence().steps(),
    top_speed(round.arrived()),
  )
}

proof fn an_average_is_at_most_the_top(average: Int, total: Int, count: Int, top: Int) {
  require count >= 1 and total <= count * top
  claim if 2 * total >= (2 * average - 1) * count { average <= top }
}

// Nobody is marked right or wrong for a hand that stayed near where it began.
pub proof fn a_jiggle_is_never_scored(round: Round, pick: BoxId?) {
  require every place in round.hand { not place.is_away_from(round.hand[0], 4_000) }
  claim round.judge(pick) == :unscored
}

// Nobody is marked right or wrong before the finger has had time to show them anything.
pub proof fn a_hasty_pick_is_never_scored(round: Round, pick: BoxId?) {
  require (round.ticks() - round.twist.delay_ticks) * tick_ms < 1_200
  claim round.judge(pick) == :unscored
}

// The part of the hand's path that has had time to get through the delay.
spec fn Round.arrived(self) -> [Point] { @hand[..max(1, @hand.size - @twist.delay_ticks)] }

// Nobody is marked right or wrong for under 1.2 seconds of movement, however long they then wait.
pub proof fn a_brief_wiggle_is_never_scored(round: Round, pick: BoxId?) {
  require moves(round.arrived(), 1) * tick_ms < 1_200
  claim round.judge(pick) == :unscored
}

// Nobody who has really wiggled is told that it was too little. The margins are one tremor wide.
pub proof fn a_real_wiggle_is_always_scored(round: Round, pick: BoxId, farthest: Point) {
  require moves(round.arrived(), 60) * tick_ms >= 1_200
  require round.arrived().has(farthest) and farthest.is_away_from(Point {}, 4_030)
  claim round.judge(pick) == if pick == round.obedient { :right } else { :wrong }
  claim round.judge(none) == :no_idea

  prove every point in round.evidence().points {
    squared_distance(farthest, point) >= 30 * 30
      or squared_distance(point, Point {}) >= 4_000 * 4_000
  } by {
    if squared_distance(farthest, point) < 30 * 30
        and squared_distance(point, Point {}) < 4_000 * 4_000 {
      two_short_steps(farthest, point, Point {}, 30, 4_000)
    }
  }
}

proof fn timing_keeps_up(hand: [Point], heard: Track, next: Point, after: Track) {
  require hand.size >= 1 and is_timed(hand, heard) and after.last_seen == next
  require (after.steps() == heard.steps() and after.travel == heard.travel)
    or (after.steps() == heard.steps() + 1
      and after.travel == heard.travel + next.units_to(heard.last_seen))
  claim is_timed(hand + [next], after)

  prove (hand + [next])[..hand.size] == hand
}

proof fn hearing_keeps_up(hand: [Point], heard: [Point], next: Point) {
  require hand.size >= 1 and heard.size >= 1 and is_heard(hand, heard)

  spec is_new = squared_distance(next, heard[heard.size - 1]) >= least_step * least_step
  claim is_heard(hand + [next], if is_new { heard + [next] } else { heard })

  prove (hand + [next])[..hand.size] == hand
  if not is_new {
    two_short_steps(next, heard[heard.size - 1], hand[hand.size - 1], least_step, least_step)
  }
}
