const own = Point { x: -2_000, y: 1_000 }

// Moves the hand to (5000, 0) in half a second, and then holds it there for `rest` ticks.
fn finger_after(twist: Twist, rest: Int = 0, turns_clockwise: Bool = true) -> Point {
  var follower = Follower(twist, turns_clockwise)
  for tick in 1..=50 + rest { follower.hear(Point { x: min(tick, 50) * 100 }) }
  follower.finger(Point { x: 5_000 }, own)
}

test "with no interference, the finger is where the hand is" {
  expect finger_after(Twist {}) == Point { x: 5_000 }
  expect finger_after(Twist { bluffs: true }) == Point { x: 5_000 }
}

// At 60, the hand is turned to (2500, ±4330), and the weights are 0.4 and 0.6 over 0.7211.
test "interference turns the hand's movement, and mixes in the finger's own" {
  twist = Twist { interference: 60 }
  expect finger_after(twist) == Point { x: -277, y: 3_234 }
  expect finger_after(twist, turns_clockwise: false) == Point { x: -277, y: -1_570 }
}

test "only a finger that bluffs wanders off while the hand rests" {
  expect finger_after(Twist {}, rest: 200) == Point { x: 5_000 }
  expect finger_after(Twist { bluffs: true }, rest: 14) == Point { x: 5_000 }
  expect finger_after(Twist { bluffs: true }, rest: 70) == own
}

test "the finger keeps to its own routine until the hand first moves" (bluffs: Bool) {
  var follower = Follower(Twist { bluffs }, true)
  for _ in 0..100 {
    follower.hear(Point { x: 10 })
    expect follower.finger(Point { x: 10 }, own) == own
  }
}

test "the finger stays within reach" {
  corner = Point { x: reach }
  expect blend(corner, corner, 0.5) == corner
}
