import random
import ./twist { Interference }
import ./wiggles { Wiggle }

const scribbles = Wiggle { style: :scribbles }

fn deal(twist: Twist, seed: Int = 1) -> Round {
  var rng = random.new(seed)
  Round(twist, Habits(Wiggle { style: :circles }.recorded()), edit rng)
}

fn played(take round: Round, wiggle: Wiggle, ticks: Int) -> Round {
  for tick in 0..ticks { round.tick(wiggle.at(tick)) }
  round
}

type Delay = Int where 0 <= it <= 200

test "exactly one finger moves differently if the hand does" (
  delay_ticks: Delay,
  interference: Interference,
  bluffs: Bool,
  wiggle: Wiggle,
  seed: u8,
) {
  set_time_limit(120s)
  round = deal(Twist { delay_ticks, interference, bluffs }, seed)
  var one = copy round, other = copy round
  var responding = Set<Int>()
  for tick in 0..400 {
    one.tick(wiggle.at(tick))
    other.tick(wiggle.at(tick).turned(180))
    for box in 0..box_count {
      if one.finger(box).is_away_from(other.finger(box), 500) { responding.add(box) }
    }
  }

  expect responding == Set.of([Int(round.obedient)])
}

test "the obedient finger is late by exactly the delay" {
  delay_ticks = each(0, 1, 60, 200)
  round = played(deal(Twist { delay_ticks, bluffs: true }), scribbles, 500)
  for tick in 300..=500 {
    expect round.finger_at(round.obedient, tick) == round.hand[tick - delay_ticks]
  }
}

test "the obedient finger is about as fast as a decoy, for a hand that moves as usual" {
  var rng = random.new(3)
  twist = Twist { interference: each(0, 24, 48, 80) }
  round = played(Round(twist, Habits(scribbles.recorded()), edit rng), scribbles, 1_000)
  distances = List.filled_by(box_count, box => {
    steps = List.filled_by(1_000, tick => tick)
    steps.sum(tick => round.finger_at(box, tick + 1).distance_to(round.finger_at(box, tick)))
  })

  for distance in distances {
    expect distance.is_near(distances[round.obedient], 0.15 * distance)
  }
}

test "every box has its turn at obeying" {
  picks = List.filled_by(100, seed => deal(Twist {}, seed).obedient)
  for box in 0..box_count { expect 10 <= picks.count(pick => pick == box) <= 30 }
}

test "a pick is right or wrong once enough movement has got through the delay" {
  circles = Wiggle { style: :circles }
  var round = played(deal(Twist { delay_ticks: 100 }), circles, 219)
  expect round.judge(round.obedient) == :unscored

  round.tick(circles.at(219))
  expect round.judge(round.obedient) == :right
  expect round.judge((round.obedient + 1) % box_count) == :wrong
}

test "movement after the time is up doesn't count" {
  var round = deal(Twist {})
  for _ in 0..round_ticks { round.tick(Point {}) }
  expect round.is_over()
  expect played(round, scribbles, 500).judge(round.obedient) == :unscored
}
