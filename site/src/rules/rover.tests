// Chases a target that's each of `legs` in turn, at the slowest stride there is.
fn chased(start: Point, legs: [Point], leg_ticks: Int) -> List<Point> {
  var rover = Rover(start)
  for tick in 0..400 { rover.step(legs[tick / leg_ticks % legs.size], 32) }
  rover.track.points
}

test "a finger that goes places is left alone, however slow it is" {
  path = chased(Point {}, [Point { x: 9_000 }, Point { x: -9_000 }], leg_ticks: 63)
  for tick, point in path {
    expect point == Point { x: 32 * (63 - (tick % 126 - 63).abs()) }
  }
}

test "a finger that quivers for a second dashes toward its target" {
  path = chased(Point {}, [Point { y: 9_000 }, Point { y: -9_000 }], leg_ticks: 1)
  expect path[100] == Point {}
    and path[163] == Point { y: 2_016 }
    and path[164] == Point { y: 1_984 }
}

test "at the edge, it dashes toward the middle instead" {
  path = chased(Point { x: 9_000 }, [Point { x: 10_000 }, Point {}], leg_ticks: 1)
  expect path[163] == Point { x: 6_984 }
}
