import math { tau }
import random
import ./hand { Gesture, Hand }
import ./twist { Interference }
import ./wiggles { Wiggle }

const scribbles = Wiggle { style: :scribbles }

fn deal(twist: Twist, seed: Int = 1) -> Round {
  var rng = random.new(seed)
  Round(twist, Habits(Wiggle { style: :circles }.recorded()), edit rng)
}

fn played(take round: Round, wiggle: Wiggle, ticks: Int) -> Round {
  for tick in 0..ticks { round.tick(wiggle.at(tick)) }
  round
}

type Delay = Int where 0 <= it <= 200

test "exactly one finger moves differently if the hand does" (
  delay_ticks: Delay,
  interference: Interference,
  bluffs: Bool,
  wiggle: Wiggle,
  seed: u8,
) {
  set_time_limit(120s)
  round = deal(Twist { delay_ticks, interference, bluffs }, seed)
  var one = copy round, other = copy round
  var responding = Set<Int>()
  for tick in 0..400 {
    one.tick(wiggle.at(tick))
    other.tick(wiggle.at(tick).turned(180))
    for box in 0..box_count {
      if one.finger(box).is_away_from(other.finger(box), 500) { responding.add(box) }
    }
  }

  expect responding == Set.of([Int(round.obedient)])
}

test "the obedient finger is late by exactly the delay" {
  delay_ticks = each(0, 1, 60, 200)
  round = played(deal(Twist { delay_ticks, bluffs: true }), scribbles, 500)
  for tick in 300..=500 {
    expect round.finger_at(round.obedient, tick) == round.hand[tick - delay_ticks]
  }
}

// Whether `hand` shows a rest that follows its move at `last_move`, or a dead stop that's as long
// and leaves under 0.1 seconds and 60 units of movement after `late`.
fn is_rest_known(hand: [Point], late: Int, last_move: Int) -> Bool {
  stays = List.filled_by(15, i => hand.get(last_move + 1 + i)).all(place => {
    place is some(at)
      and F64(at.x - hand[last_move].x).hypot(F64(at.y - hand[last_move].y)) < 29.999
  })

  stays or any stop in late + 1..late + 10 {
    stop + 15 < hand.size
      and Set.of(hand[stop..=stop + 15]).size == 1
      and F64(hand[stop].x - hand[late].x).hypot(F64(hand[stop].y - hand[late].y)) < 59.999
  }
}

// The obedient finger's path as README.md describes it, worked out with none of the rules' helpers.
fn modeled_path(round: Round, degrees: Int) -> List<(F64, F64)> {
  var path = List<(F64, F64)>(), last_heard = Point {}, last_move: Int? = none, attention = 0.0
  for tick in 0..round.hand.size {
    hand = round.hand.get(tick - round.twist.delay_ticks) else Point {}
    if F64(hand.x - last_heard.x).hypot(F64(hand.y - last_heard.y)) > 29.999 {
      last_heard = hand
      last_move = tick
    }

    // The box knows the hand's path from `late` to `tick`.
    late = tick - round.twist.delay_ticks
    is_following = last_move is some(then)
      and not (round.twist.bluffs
        and is_rest_known(round.hand[..=tick], late, then - round.twist.delay_ticks))
    attention = (attention + (if is_following { 0.04 } else { -0.02 })).clamp(0.0, 1.0)

    share = attention * (1.0 - F64(round.twist.interference) / 100.0)
    angle = F64(hand.y).atan2(F64(hand.x)) + F64(degrees).to_radians()
    length = F64(hand.x).hypot(F64(hand.y))
    own = round.routines[round.obedient].at(tick)
    x = share * length * angle.cos() + (1.0 - share) * F64(own.x)
    y = share * length * angle.sin() + (1.0 - share) * F64(own.y)
    closing = if round.twist.bluffs and round.twist.delay_ticks > 0 { 1.0 - attention } else { 0.0 }
    edge = 10_000.0 - closing * (10_000.0 - F64(own.x).hypot(F64(own.y)))
    scale = max(share.hypot(1.0 - share), x.hypot(y) / max(1.0, edge))
    path.push((x / scale, y / scale))
  }

  path
}

// The rules round to whole units four times on the way, by up to 0.71 each time.
fn is_as_modeled(round: Round, degrees: Int) -> Bool {
  for tick, (x, y) in modeled_path(round, degrees) {
    finger = round.finger_at(round.obedient, tick)
    if (F64(finger.x) - x).hypot(F64(finger.y) - y) > 3.0 { return false }
  }

  true
}

// Up to a second of wiggling, and then up to a second of rest.
type Spell = Int where 0 <= it <= 100

test "the obedient finger is late, turned, mixed and bluffing as a plain model says" (
  delay_ticks: Delay,
  interference: Interference,
  bluffs: Bool,
  wiggle: Wiggle,
  spells: [(Spell, Spell)],
  seed: u8,
) {
  set_time_limit(120s)
  var round = deal(Twist { delay_ticks, interference, bluffs }, seed), moves = 0
  for (moving, resting) in spells.list() + [(100, 100), (100, 100)] {
    for tick in 0..moving + resting {
      if tick < moving { moves += 1 }
      round.tick(wiggle.at(moves))
    }
  }

  expect is_as_modeled(round, interference) or is_as_modeled(round, -interference)
}

test "the hand is turned one way about as often as the other" {
  rounds = List.filled_by(40, seed => played(deal(Twist { interference: 40 }, seed), scribbles, 99))
  expect 12 <= rounds.count(round => is_as_modeled(round, 40)) <= 28
}

test "no two fingers are twins, whether the obedient one waits, mixes or bluffs" {
  var rng = random.new(each(0..10))
  twist = Twist { delay_ticks: 200, interference: 80, bluffs: true }
  var round = Round(twist, Habits(scribbles.recorded()), edit rng)
  for tick in 0..800 { round.tick(scribbles.at(min(tick, 300))) }

  for (start, end) in [(1, 200), (250, 500), (600, 800)] {
    for box in 0..box_count {
      for other in 0..box {
        expect any tick in start..end {
          round.finger_at(box, tick).is_away_from(round.finger_at(other, tick), 2_000)
        }
      }
    }
  }
}

test "the obedient finger is about as fast as a decoy, for a hand that moves as usual" {
  var rng = random.new(3)
  twist = Twist { interference: each(0, 24, 48, 80) }
  round = played(Round(twist, Habits(scribbles.recorded()), edit rng), scribbles, 1_000)
  distances = List.filled_by(box_count, box => {
    steps = List.filled_by(1_000, tick => tick)
    steps.sum(tick => round.finger_at(box, tick + 1).distance_to(round.finger_at(box, tick)))
  })

  for distance in distances {
    expect distance.is_near(distances[round.obedient], 0.15 * distance)
  }
}

// In units for each tick. It's drawn in two ranges so that half of the hands are slow ones.
type Creep = Int where 1 <= it <= 60
type Dash = Int where 60 <= it <= 2_000
type Gait = creep(Creep) | dash(Dash)

test "a hand that keeps to one speed is matched at that speed, however it pauses and turns" (
  gait: Gait,
  spells: [(Spell, Spell)],
  delay_ticks: Delay,
) {
  set_time_limit(120s)
  speed = match gait {
    :creep(units) => Int(units)
    :dash(units) => Int(units)
  }

  var round = deal(Twist { delay_ticks }), x = 0, way = 1
  for (moving, resting) in [(Spell(100), Spell(0))].list() + spells.list() + [(0, 100), (0, 100)] {
    for _ in 0..moving {
      if (x + way * speed).abs() > 10_000 { way = -way }
      x += way * speed
      round.tick(Point { x })
    }

    for _ in 0..resting { round.tick(Point { x }) }
    way = -way
  }

  habits = Habits(Recording.of(round.evidence()) else panic("the hand has moved"))
  expect habits.usual_speed() == max(32, speed)
}

// How many degrees clockwise from level a finger has shaken, from -90 to 90.
fn slant(round: Round, box: BoxId) -> F64 {
  tip = round.path_of(box).max_by(point => point.units_to(Point {})) else panic("it has no path")
  (F64(tip.y) / F64(tip.x)).atan().to_degrees()
}

test "for a hand that shakes from side to side, decoys slant as far as the interference, either way" {
  interference = each(0, 24, 48, 64)
  shakes = Wiggle { style: :shakes }
  var rng = random.new(1), slants = List<F64>()
  for _ in 0..10 {
    round = played(Round(Twist { interference }, Habits(shakes.recorded()), edit rng), shakes, 100)
    for box in 0..box_count {
      if box != round.obedient { slants.push(slant(round, box)) }
    }
  }

  // A decoy is tilted by up to 20 degrees as well, so the hand's own turn lies among theirs.
  turn = F64(interference)
  expect slants.all(degrees => degrees.abs().is_near(turn, 20.5))
  for way in [-1.0, 1.0] {
    expect slants.any(degrees => turn - 20.5 < way * degrees < turn - 5.0)
    expect slants.any(degrees => turn + 5.0 < way * degrees < turn + 20.5)
  }
}

test "every box has its turn at obeying" {
  twist = each(Twist {}, Twist { delay_ticks: 200, interference: 80, bluffs: true })
  picks = List.filled_by(100, seed => deal(twist, seed).obedient)
  for box in 0..box_count { expect 10 <= picks.count(pick => pick == box) <= 30 }
}

test "a pick is right or wrong once enough movement has got through the delay" {
  circles = Wiggle { style: :circles }
  var round = played(deal(Twist { delay_ticks: 100 }), circles, 219)
  expect round.judge(round.obedient) == :unscored

  round.tick(circles.at(219))
  expect round.judge(round.obedient) == :right
  expect round.judge((round.obedient + 1) % box_count) == :wrong
}

test "movement after the time is up doesn't count" {
  var round = deal(Twist {})
  for _ in 0..round_ticks { round.tick(Point {}) }
  expect round.is_over()
  expect played(round, scribbles, 500).judge(round.obedient) == :unscored
}

// Sweeps the pointer from side to side and back every 1.7 seconds, for a whole round.
fn swept(twist: Twist, pixels: F64) -> Round {
  var round = deal(twist), hand = Hand(), pointer = 0.0
  for tick in 1..=round_ticks {
    next = pixels / 2.0 * (tau * F64(tick) / 170.0).sin()
    hand.tick(Gesture { across: next - pointer })
    pointer = next
    round.tick(hand.at)
  }

  round
}

// The ticks, after the first second, in which the obedient finger isn't where the hand is.
fn ticks_astray(round: Round) -> Int {
  path = round.path_of(round.obedient)
  List.filled_by(900, i => 101 + i).count(tick => path[tick].is_away_from(round.hand[tick], 30))
}

// The most ticks in a row in which a path doesn't move.
fn longest_stop(path: [Point]) -> Int {
  var longest = 0, current = 0
  for tick in 1..path.size {
    current = if path[tick].is_away_from(path[tick - 1], 30) { 0 } else { current + 1 }
    longest = max(longest, current)
  }

  longest
}

test "a sweep that stays within reach is followed all the way, even by a box that bluffs" {
  expect ticks_astray(swept(Twist { bluffs: true }, pixels: 280.0)) == 0
}

test "a sweep beyond reach rests at the edge, and is still scored" {
  round = swept(Twist {}, pixels: 800.0)
  expect 500 <= round.evidence().steps() <= 560
  expect ticks_astray(round) == 0
  expect round.judge(round.obedient) == :right
}

// No decoy ever stops, so a finger that waited at the edge would be found at any delay.
test "a box that bluffs doesn't wait at the edge with the hand" {
  round = swept(Twist { bluffs: true }, pixels: 800.0)
  expect longest_stop(round.hand) >= 40

  // It waits for 15 ticks, and then sets off so gently that the next few hardly show.
  expect longest_stop(round.path_of(round.obedient)) <= 25
}

test "a box that bluffs doesn't pause when the hand stops, at any delay" {
  twist = Twist { delay_ticks: each(42, 60, 200), bluffs: true }
  var round = deal(twist, seed: each(0..5))
  for tick in 0..600 { round.tick(scribbles.at(min(tick, 200))) }
  for box in 0..box_count {
    expect longest_stop(round.path_of(box)) <= if box == round.obedient { 3 } else { 0 }
  }
}

// Draws circles that are 200 pixels across for two seconds, and then stops. Also returns the last
// tick in which the hand moved at all.
fn circled_and_stopped(twist: Twist, seed: Int) -> (Round, Int) {
  var round = deal(twist, seed), hand = Hand(), last_move = 0
  for tick in 1..=400 {
    angle = tau * F64(tick) / F64(70 + seed)
    pixels = if tick <= 200 { tau * 100.0 / F64(70 + seed) } else { 0.0 }
    before = hand.at
    hand.tick(Gesture { across: pixels * angle.cos(), down: pixels * angle.sin() })
    round.tick(hand.at)
    if hand.at != before { last_move = tick }
  }

  (round, last_move)
}

test "a box that bluffs 0.6s late follows a stop for 0.5s, and is drifting by 0.6s" {
  (round, stop) = circled_and_stopped(Twist { delay_ticks: 60, bluffs: true }, seed: each(0..20))
  path = round.path_of(round.obedient)
  for tick in 200..=stop + 50 { expect path[tick] == round.hand[tick - 60] }
  expect path[stop + 60].is_away_from(round.hand[stop], 500)
}

test "on the first rung, the same stop leaves the finger still" {
  (round, stop) = circled_and_stopped(Twist { delay_ticks: 20 }, seed: each(0..5))
  path = round.path_of(round.obedient)
  for tick in 200..=400 { expect path[tick] == round.hand[min(stop, tick - 20)] }
}

// The delays at which the game's boxes bluff.
type BluffingDelay = Int where 42 <= it <= 200

// The ticks that are part of a rest, which is 15 or more in a row without a movement.
fn resting_ticks_of(hand: [Point]) -> Set<Int> {
  var resting = Set<Int>(), last_move = 0
  for tick, place in hand {
    if place.is_away_from(hand[last_move], 30) { last_move = tick }
    if tick - last_move >= 15 {
      for still in last_move + 1..=tick { resting.add(still) }
    }
  }

  resting
}

test "a late box that bluffs drifts all through any rest, and gives up at most 0.1s before it" (
  delay_ticks: BluffingDelay,
  wiggle: Wiggle,
  spells: [(Spell, Spell)],
) {
  set_time_limit(120s)
  var round = deal(Twist { delay_ticks, bluffs: true }), moves = 0, attention: List<Int> = [0]
  for (moving, resting) in spells.list() + [(100, 14), (100, 15), (100, 100), (100, 100)] {
    for tick in 0..moving + resting {
      if tick < moving { moves += 1 }
      round.tick(wiggle.at(moves))
      attention.push(round.follower.attention)
    }
  }

  resting = resting_ticks_of(round.hand)
  for late in 1..round.ticks() - delay_ticks {
    (before, after) = (attention[late + delay_ticks - 1], attention[late + delay_ticks])
    if resting.has(late) or resting.has(late + 1) { expect after == max(0, before - 2) }
    if after < before {
      expect any tick in late..=late + 10 { resting.has(tick) }
    }
  }
}

test "a late box that bluffs doesn't rest at the edge, even if its routine is on that side" {
  var rng = random.new(each(0..40))
  shakes = Wiggle { style: :shakes, breadth: 8_000, period: 170 }
  var round = Round(Twist { delay_ticks: 60, bluffs: true }, Habits(shakes.recorded()), edit rng)
  for tick in 1..=200 { round.tick(Point { x: min(10_000, 100 * tick) }) }
  expect round.finger_at(round.obedient, 159) == Point { x: 9_900 }
  expect round.finger_at(round.obedient, 170).is_away_from(Point { x: 10_000 }, 300)
}

test "a late box that bluffs still responds to flicks that take under 0.1s" {
  round = deal(Twist { delay_ticks: 60, bluffs: true })
  flicked = played(round, Wiggle { style: :flicks, breadth: 4_500, period: 46 }, 400)
  expect any tick in 0..=400 {
    flicked.finger_at(round.obedient, tick)
      .is_away_from(round.routines[round.obedient].at(tick), 1_000)
  }
}
