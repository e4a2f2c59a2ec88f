fn settled(take hand: Hand) -> Point {
  for _ in 0..50 { hand.tick(Gesture {}) }
  hand.at
}

test "the hand goes as far as the pointer did" {
  var hand = Hand()
  hand.tick(Gesture { across: 40.0, down: -10.0 })
  hand.tick(Gesture { across: 10.0 })
  expect settled(hand).distance_to(Point { x: 3_500, y: -700 }) < 2.0
}

test "after the pointer overshoots the rim, the hand comes back as soon as it does" {
  var hand = Hand()
  hand.tick(Gesture { across: 900.0 })
  hand.tick(Gesture { across: -100.0 })
  expect settled(hand).distance_to(Point { x: 3_000 }) < 2.0
}

test "two arrow keys are no faster than one" {
  var hand = Hand()
  for _ in 0..10 { hand.tick(Gesture { keys: Point { x: 1, y: -1 } }) }
  expect settled(hand).length().is_near(4_500.0, 10.0)
}

test "the hand stays within reach, and is never faster than a decoy can be" (moves: [(i16, i16)]) {
  var hand = Hand()
  for (across, down) in moves {
    before = hand.at
    hand.tick(Gesture { across: F64(across), down: F64(down) })
    expect hand.at.length() < F64(reach + 2)
    expect hand.at.distance_to(before) < F64(fastest + 1)
  }
}

test "the hand is at the edge from a push past it until it comes back, or has rested there a while" {
  var hand = Hand(each(0, 800))
  hand.tick(Gesture { across: 9_900.0 / hand.units_per_pixel })
  expect not hand.is_at_edge()

  hand.tick(Gesture { across: 20.0 })
  for _ in 0..50 { hand.tick(Gesture {}) }
  expect hand.is_at_edge()

  var returning = copy hand
  returning.tick(Gesture { across: -1.0 })
  expect not returning.is_at_edge()

  for _ in 0..20 { hand.tick(Gesture {}) }
  expect not hand.is_at_edge()
}
