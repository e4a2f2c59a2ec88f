import math { tau }
import random
import ./habits { Habits }
import ./round { Round, box_count, round_ticks }
import ./twist { Twist }

type Pixels = Int where 150 <= it <= 2_000
type Period = Int where 80 <= it <= 170
type Percent = Int where 0 <= it < 100

// To and fro along a line, or round an ellipse that's `roundness` percent as tall as it's wide.
data Sweep {
  pixels: Pixels,
  degrees: u8 = 0,
  period: Period = 170,
  phase: Percent = 0,
  roundness: Percent = 0,
}

fn Sweep.at(self, tick: Int) -> (F64, F64) {
  angle = tau * (F64(tick) / F64(@period) + F64(@phase) / 100.0)
  along = F64(@pixels) / 2.0 * angle.sin()
  aside = F64(@pixels) / 2.0 * angle.cos() * F64(@roundness) / 100.0
  turn = F64(@degrees).to_radians()
  (along * turn.cos() - aside * turn.sin(), along * turn.sin() + aside * turn.cos())
}

fn Sweep.gesture(self, tick: Int) -> Gesture {
  (from, to) = (@at(tick), @at(tick + 1))
  Gesture { across: to.0 - from.0, down: to.1 - from.1 }
}

fn finished(take warm_up: WarmUp, sweep: Sweep) -> WarmUp {
  var tick = 0
  while warm_up.recording() is none {
    warm_up.tick(sweep.gesture(tick))
    tick += 1
  }

  warm_up
}

fn played(warm_up: WarmUp, twist: Twist, seed: Int, gesture_at: fn(Int) -> Gesture) -> Round {
  var rng = random.new(seed), hand = warm_up.hand.centered()
  var round = Round(twist, Habits(warm_up.recording() else panic("it isn't over")), edit rng)
  for tick in 0..round_ticks {
    hand.tick(gesture_at(tick))
    round.tick(hand.at)
  }

  round
}

// How many pixels across the reach is in a round, going by how far the pointer moves the hand.
fn reach_after(warm_up: WarmUp) -> Int {
  var hand = warm_up.hand.centered()
  for _ in 0..100 { hand.tick(Gesture { across: 1.0 }) }
  for _ in 0..50 { hand.tick(Gesture {}) }
  (2_000_000.0 / F64(hand.at.x)).round().to_int_clamped()
}

test "the reach has room for any sweep that's made in the warm-up, and not much more" (
  sweep: Sweep,
) {
  pixels = reach_after(finished(WarmUp(), sweep))
  expect if sweep.pixels > 290 {
    sweep.pixels <= pixels <= sweep.pixels * 3 / 2
  } else {
    pixels == 286
  }
}

test "a box that bluffs follows the warm-up's sweep all the way, from the round's third second" (
  sweep: Sweep,
  round_phase: Percent,
  seed: u8,
) {
  set_time_limit(120s)
  line = Sweep { ..sweep, roundness: 0 }
  again = Sweep { ..line, phase: round_phase }
  twist = Twist { delay_ticks: 60, bluffs: true }
  round = played(finished(WarmUp(), line), twist, seed, tick => again.gesture(tick))
  for tick in 200..=round_ticks {
    expect round.finger_at(round.obedient, tick).units_to(round.hand[tick - 60]) <= 1
  }
}

test "decoys go as far as a finger that follows the warm-up's sweep, at any reach" (
  sweep: Sweep,
  round_phase: Percent,
  seed: u8,
) {
  set_time_limit(120s)
  again = Sweep { ..sweep, phase: round_phase }
  twist = Twist { delay_ticks: 20 }
  round = played(finished(WarmUp(), sweep), twist, seed, tick => again.gesture(tick))
  distances = List.filled_by(box_count, box => {
    path = round.path_of(box)
    List.filled_by(round_ticks, tick => path[tick + 1].distance_to(path[tick])).sum()
  })

  obeyed = distances[round.obedient]
  for distance in distances { expect distance.is_near(obeyed, 0.1 * obeyed) }
}
