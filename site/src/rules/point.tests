expect Point { x: 100 }.turned(90) == Point { y: 100 }
expect Point { x: 100 }.turned(-30) == Point { x: 87, y: -50 }
expect Point { x: 600, y: -800 }.limited_to(500) == Point { x: 300, y: -400 }
expect Point { x: 6, y: -8 }.limited_to(500) == Point { x: 6, y: -8 }
expect Point { x: 10 }.moved_toward(Point { x: 40, y: 40 }, 10) == Point { x: 16, y: 8 }
expect Point { x: 3, y: 4 }.is_away_from(Point {}, 5)
expect not Point { x: 3, y: 4 }.is_away_from(Point {}, 6)

test "turning keeps a point's distance from the middle" (x: i16, y: i16, degrees: i16) {
  point = Point { x, y }
  expect point.turned(degrees).length().is_near(point.length(), 1.0)
}

test "a whole distance is the nearest to the real one" (x: i16, y: i16) {
  point = Point { x, y }
  expect F64(point.units_to(Point {})) == point.length().round()
}

test "a step goes the whole distance, straight at its target" (x: i16, y: i16, distance: u8) {
  target = Point { x, y }
  step = Point {}.moved_toward(target, distance)
  expect step.units_to(Point {}) == distance
  if target != Point {} {
    expect step.distance_to(target.times(F64(distance) / target.length())) < 1.5
  }
}
