// Goes straight along each leg in turn, in 50 steps.
fn widest(legs: [(Int, Int)]) -> Int {
  var sweeps = Sweeps()
  for (across, down) in legs {
    for _ in 0..50 { sweeps.add(F64(across) / 50.0, F64(down) / 50.0) }
  }

  sweeps.widest
}

test "a sweep is as wide as the shorter of its way out and its way back" {
  expect widest([(800, 0), (-800, 0)]) == 800
  expect widest([(0, -800), (0, 300)]) == 300
  expect widest([(-300, 400), (900, -1_200)]) == 500
}

test "a single trip is no sweep, even with a pause or a corner in it" {
  expect widest([(600, 0), (0, 0), (600, 0)]) == 0
  expect widest([(900, 0), (0, 900)]) < 290
}

test "a trip adds nothing to the sweeps that follow it, and hides none of them" {
  expect widest([(600, 0), (-200, 0), (200, 0), (-200, 0)]) == 200
  expect widest([(0, 600), (400, 0), (-400, 0)]) >= 400
}

test "a sweep that drifts across the page is still measured" {
  expect 800 <= widest([(800, 100), (-800, 100), (800, 100)]) <= 810
}
