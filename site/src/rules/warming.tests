import math { tau }
import random
import ./habits { Habits }
import ./round { BoxId, Round, box_count, round_ticks }
import ./twist { Twist }
import ./wiggles { keeps_going_places }

type Pixels = Int where 150 <= it <= 2_000
type Period = Int where 80 <= it <= 170
type Percent = Int where 0 <= it < 100

// To and fro along a line, or round an ellipse that's `roundness` percent as tall as it's wide.
data Sweep {
  pixels: Pixels,
  degrees: u8 = 0,
  period: Period = 170,
  phase: Percent = 0,
  roundness: Percent = 0,
}

fn Sweep.at(self, tick: Int) -> (F64, F64) {
  angle = tau * (F64(tick) / F64(@period) + F64(@phase) / 100.0)
  along = F64(@pixels) / 2.0 * angle.sin()
  aside = F64(@pixels) / 2.0 * angle.cos() * F64(@roundness) / 100.0
  turn = F64(@degrees).to_radians()
  (along * turn.cos() - aside * turn.sin(), along * turn.sin() + aside * turn.cos())
}

fn Sweep.gesture(self, tick: Int) -> Gesture {
  (from, to) = (@at(tick), @at(tick + 1))
  Gesture { across: to.0 - from.0, down: to.1 - from.1 }
}

// A warm-up and the hand that it watches, put together as the page does.
type Warming { watcher: WarmUp = WarmUp(), hand: Hand = Hand() }

fn Warming.tick(edit self, gesture: Gesture) {
  @hand.tick(gesture)
  if @watcher.watch(gesture, @hand) is some(fitted) { @hand = fitted }
}

fn Warming.recording(self) -> Recording? { @watcher.recording() }

fn finished(take warm_up: Warming, sweep: Sweep) -> Warming {
  var tick = 0
  while warm_up.recording() is none {
    warm_up.tick(sweep.gesture(tick))
    tick += 1
  }

  warm_up
}

fn played(warm_up: Warming, twist: Twist, seed: Int, gesture_at: fn(Int) -> Gesture) -> Round {
  var rng = random.new(seed), hand = warm_up.hand.centered()
  var round = Round(twist, Habits(warm_up.recording() else panic("it isn't over")), edit rng)
  for tick in 0..round_ticks {
    hand.tick(gesture_at(tick))
    round.tick(hand.at)
  }

  round
}

// How many pixels across the reach is in a round, going by how far the pointer moves the hand.
fn reach_after(warm_up: Warming) -> Int {
  var hand = warm_up.hand.centered()
  hand.tick(Gesture { across: 100.0 })
  for _ in 0..50 { hand.tick(Gesture {}) }
  (2_000_000.0 / F64(hand.at.x)).round().to_int_clamped()
}

test "the reach has room for any sweep that's made in the warm-up, and not much more" (
  sweep: Sweep,
) {
  pixels = reach_after(finished(Warming {}, sweep))
  if sweep.pixels > 290 {
    expect sweep.pixels <= pixels <= sweep.pixels * 3 / 2
  } else {
    expect pixels == 286
  }
}

test "a box that bluffs follows the warm-up's sweep all the way, from the round's third second" (
  sweep: Sweep,
  round_phase: Percent,
  seed: u8,
) {
  set_time_limit(120s)
  line = Sweep { ..sweep, roundness: 0 }
  again = Sweep { ..line, phase: round_phase }
  twist = Twist { delay_ticks: 60, bluffs: true }
  round = played(finished(Warming {}, line), twist, seed, tick => again.gesture(tick))
  for tick in 200..=round_ticks {
    expect round.finger_at(round.obedient, tick).units_to(round.hand[tick - 60]) <= 1
  }
}

fn distance_gone(round: Round, box: BoxId) -> F64 {
  path = round.path_of(box)
  List.filled_by(round_ticks, tick => path[tick + 1].distance_to(path[tick])).sum()
}

test "at any fitted reach, decoys go as far as the warm-up's sweep would" (sweep: Sweep, seed: u8) {
  set_time_limit(120s)
  wide = Sweep { ..sweep, pixels: max(291, sweep.pixels), roundness: 0 }
  warm_up = finished(Warming {}, wide)
  gestures = List.filled_by(round_ticks, tick => wide.gesture(tick))
  pixels = gestures.sum(gesture => gesture.across.hypot(gesture.down))
  swept = pixels * 20_000.0 / F64(reach_after(warm_up))

  // The hand rests, so all five keep to their routines.
  round = played(warm_up, Twist {}, seed, _ => Gesture {})
  for box in 0..box_count { expect distance_gone(round, box).is_near(swept, 0.1 * swept) }
}

test "decoys go as far as the obedient finger, for an 800 pixel sweep from its middle or its end" {
  set_time_limit(120s)
  sweep = Sweep { pixels: 800, degrees: each(0, 90, 45), phase: each(0, 25) }
  warm_up = finished(Warming {}, sweep)
  for seed in 0..10 {
    round = played(warm_up, Twist { delay_ticks: 20 }, seed, tick => sweep.gesture(tick))
    obeyed = distance_gone(round, round.obedient)
    for box in 0..box_count {
      expect distance_gone(round, box).is_near(obeyed, 0.1 * obeyed)
    }
  }
}

test "a slow sweep isn't cut short by the end of the warm-up" {
  var warm_up = Warming {}, tick = 0
  while warm_up.recording() is none {
    warm_up.tick(Gesture { across: if tick / 200 % 2 == 0 { 4.0 } else { -4.0 } })
    tick += 1
  }

  expect 800 <= reach_after(warm_up) <= 1_200
}

test "a single trip doesn't widen the reach, whichever way it goes" (degrees: u8, sweep: Sweep) {
  var warm_up = Warming {}
  turn = F64(degrees).to_radians()
  for _ in 0..60 {
    warm_up.tick(Gesture { across: 10.0 * turn.cos(), down: 10.0 * turn.sin() })
  }

  expect reach_after(finished(warm_up, Sweep { ..sweep, pixels: 200 })) == 286
}

// A pointer reports less often than the clock ticks, and not at all while it waits.
fn jerky(sweep: Sweep, tick: Int) -> Gesture {
  if tick % 2 == 1 or tick % 200 >= 120 { Gesture {} } else { sweep.gesture(tick / 2) }
}

test "the recording is as if the hand had had the fitted reach all along" (sweep: Sweep) {
  var warm_up = Warming {}, ticks = 0
  while warm_up.recording() is none {
    warm_up.tick(jerky(sweep, ticks))
    ticks += 1
  }

  var hand = warm_up.hand.centered(), track = Track(Point {})
  for tick in 0..ticks {
    hand.tick(jerky(sweep, tick))
    _ = track.add(hand.at)
  }

  expect warm_up.recording()?.track == track
}

test "the reach that was fitted for the game before leaves no trace in a warm-up" (sweep: Sweep) {
  fresh = finished(Warming {}, sweep)
  later = finished(Warming { hand: Hand(800) }, sweep)
  expect later.recording() == fresh.recording() and later.hand == fresh.hand
}

test "only the start of a long wait is kept, but the hand doesn't stay at the edge for all of it" {
  var warm_up = Warming {}
  warm_up.tick(Gesture { across: 500.0 })
  expect warm_up.hand.is_at_edge()
  for _ in 0..10_000 { warm_up.tick(Gesture {}) }
  expect warm_up.watcher.gestures.size == 51 and not warm_up.hand.is_at_edge()
}

test "a round is scored only if it strays 40% of the way to the fitted edge" (sweep: Sweep) {
  set_time_limit(120s)
  warm_up = finished(Warming {}, sweep)
  for (share, is_scored) in [(0.38, false), (0.42, true)] {
    step = share * F64(reach_after(warm_up)) / 100.0
    round = played(warm_up, Twist {}, 1, tick => {
      // It waits at each end, so that the hand catches up with it.
      Gesture { across: [step, 0.0, -step, 0.0][tick / 50 % 4] }
    })

    expect (round.judge(round.obedient) != :unscored) == is_scored
  }
}

test "the arrow keys don't widen the reach, and cross it in the same time however wide it is" {
  var warm_up = Warming {}
  for tick in 0..1_000 {
    warm_up.tick(Gesture { keys: Point { x: if tick / 200 % 2 == 0 { 1 } else { -1 } } })
  }

  expect reach_after(warm_up) == 286
  var narrow = Hand(), wide = finished(Warming {}, Sweep { pixels: 800 }).hand.centered()
  for _ in 0..30 {
    narrow.tick(Gesture { keys: Point { x: 1 } })
    wide.tick(Gesture { keys: Point { x: 1 } })
    expect wide.at == narrow.at
  }
}

test "after a tremor and one move, the decoys go places, and a still hand is unscored" {
  var warm_up = Warming {}
  for tick in 0..1_000 {
    warm_up.tick(Gesture { across: [3.0, 0.0, 0.0, 0.0, -3.0, 0.0, 0.0, 0.0][tick % 8] })
  }

  expect warm_up.watcher.progress() == :too_cramped
  for _ in 0..20 {
    if warm_up.recording() is none { warm_up.tick(Gesture { across: 5.0 }) }
  }

  round = played(warm_up, Twist { delay_ticks: 20 }, seed: each(0..10), gesture_at: _ => Gesture {})
  for box in 0..box_count { expect keeps_going_places(round.path_of(box)) }
  expect round.judge(round.obedient) == :unscored
}
