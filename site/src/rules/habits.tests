import random
import ./point { reach }
import ./track { Track }
import ./wiggles { Wiggle, keeps_going_places }

fn shuttle(stride: Int, steps: Int) -> Recording {
  var track = Track(Point {})
  for i in 0..steps {
    _ = track.add(Point { x: if i % 2 == 0 { stride } else { 0 } })
  }

  Recording.of(track) else panic("it has no steps")
}

test "the usual speed is the average over every tick of the last four recordings" {
  var habits = Habits(shuttle(100, 300))
  habits.learn(shuttle(500, 100))
  expect habits.usual_speed() == 200

  for _ in 0..3 { habits.learn(shuttle(900, 100)) }
  expect habits.usual_speed() == 800
}

test "a hand that's slower or faster than a decoy can go is given the nearest speed that it can" {
  expect Habits(shuttle(30, 300)).usual_speed() == 32
  expect Habits(shuttle(5_000, 300)).usual_speed() == 2_000
}

// 28 units in a tick is 40 pixels a second.
test "a hand that creeps isn't taken to go twice as fast" {
  var track = Track(Point {})
  for tick in 1..=300 { _ = track.add(Point { x: 28 * tick }) }
  expect Habits(Recording.of(track) else panic("it has no steps")).usual_speed() == 32
}

// Checks each second by itself too, since a decoy could meet the average by sprinting and resting.
fn expect_matched(habits: Habits, seed: Int, turn: Int) {
  var rng = random.new(seed)
  usual = F64(habits.usual_speed())
  for routine in habits.routines(2, 1_000, turn, edit rng) {
    expect routine.track.steps() == 1_000
    expect F64(routine.track.length()).is_near(1_000.0 * usual, 40.0 * usual)
    expect routine.track.points.all(point => point.length() < F64(reach + 10))

    for second in 0..10 {
      steps = List.filled_by(100, i => 100 * second + i)
      distance = steps.sum(tick => routine.at(tick + 1).distance_to(routine.at(tick)))
      expect distance.is_near(100.0 * usual, 52.0 * usual)
    }
  }
}

test "routines go at the usual speed, whatever they're made from" (
  first: Wiggle,
  second: Wiggle,
  seed: u8,
  turn: i8,
) {
  set_time_limit(120s)
  var habits = Habits(first.recorded())
  habits.learn(second.recorded())
  expect_matched(habits, seed, turn)
}

test "a crawl and a frenzy are both brought to the usual speed" {
  var habits = Habits(Wiggle { style: :one_excursion, breadth: 4_500, period: 300 }.recorded())
  expect_matched(habits, 1, 0)
  for _ in 0..3 {
    habits.learn(Wiggle { style: :circles, breadth: 10_000, period: 25 }.recorded())
  }

  expect_matched(habits, 1, 0)
}

test "the smallest movement that counts has room for the fastest strides, even at the edge" {
  var track = Track(Point { x: 6_000 })
  for step in 0..120 {
    _ = track.add(Point { x: [8_000, 10_000, 8_000, 6_000][step % 4] })
  }

  expect track.is_telling()
  habits = Habits(Recording.of(track) else panic("it has no steps"))
  expect habits.usual_speed() == 2_000
  expect_matched(habits, seed: each(0..10), turn: each(0, 45))
}

test "a routine keeps the shape of what was recorded" {
  var rng = random.new(1)
  circles = Habits(Wiggle { style: :circles }.recorded())
  for routine in circles.routines(5, 1_000, 0, edit rng) {
    expect routine.track.points.all(point => point.length().is_near(6_000.0, 100.0))
  }

  // Shakes from side to side, turned by 90 degrees and tilted by up to 20, go up and down.
  shakes = Habits(Wiggle { style: :shakes }.recorded())
  for routine in shakes.routines(5, 1_000, 90, edit rng) {
    expect routine.track.points.all(point => point.x.abs() <= 2_060)
    expect routine.track.points.any(point => point.y > 5_000)
  }
}

test "routines differ from their recording and from each other" {
  var rng = random.new(each(0..20))
  recording = Wiggle { style: :scribbles }.recorded()
  all = Habits(recording).routines(5, 400, 0, edit rng) + [recording]
  for i, one in all {
    for other in all[..i] {
      expect any tick in 0..400 { one.at(tick).is_away_from(other.at(tick), 2_000) }
    }
  }
}

// It runs along a line to the right of the middle, slowly at first and then three times as fast.
fn lopsided_dash() -> Recording {
  var track = Track(Point { x: 1_000 })
  for step in 0..80 {
    _ = track.add(Point { x: track.end().x + (if step < 60 { 50 } else { 150 }) })
  }

  Recording.of(track) else panic("it has no steps")
}

test "routines are mirrored both ways, start anywhere, and run forward or backward" {
  var rng = random.new(1)
  routines = Habits(lopsided_dash()).routines(60, 10, 45, edit rng)
  expect Set.of(routines.map(routine => (routine.at(0).x > 0, routine.at(0).y > 0))).size == 4
  expect routines.any(routine => routine.at(0).length() < 2_000.0)
  expect routines.any(routine => routine.at(0).length() > 5_000.0)
  outward = routines.count(routine => routine.at(1).length() > routine.at(0).length())
  expect 15 <= outward <= 45
}

test "a routine hurries where the hand hurried" {
  var rng = random.new(1)
  routine = Habits(lopsided_dash()).routines(1, 1_000, 0, edit rng)[0]
  for tick in 0..1_000 {
    (place, step) = (routine.at(tick).length(), routine.at(tick + 1).units_to(routine.at(tick)))
    if place < 3_500.0 { expect step < 75 }
    if place > 4_500.0 { expect step > 100 }
  }
}

test "no box always gets the same recording" {
  var habits = Habits(Wiggle { style: :circles, breadth: 9_000 }.recorded()), rng = random.new(1)
  for _ in 0..3 { habits.learn(Wiggle { style: :circles }.recorded()) }
  deals = List.filled_by(40, _ => habits.routines(5, 1, 0, edit rng))
  for box in 0..5 {
    expect 6 <= deals.count(deal => deal[box].at(0).length() > 8_000.0) <= 26
  }
}

test "a deal draws on each of the last four recordings, and on no older one" {
  var habits = Habits(Wiggle { style: :circles, breadth: 5_000 }.recorded()), rng = random.new(1)
  for breadth in 6_000..=9_000 by 1_000 {
    habits.learn(Wiggle { style: :circles, breadth }.recorded())
  }

  radii = habits.routines(5, 1, 0, edit rng).map(routine => routine.at(0).units_to(Point {}))
  expect Set.of(radii.map(radius => (radius + 500) / 1_000)) == Set.of([6, 7, 8, 9])
}

type Coordinate = Int where -7_000 <= it <= 7_000
type Stride = Int where 30 <= it <= 2_000
type Spell = Int where 1 <= it <= 400

// The hand goes to a spot, and then jiggles there.
data Visit { x: Coordinate, y: Coordinate, stride: Stride, jiggle: Stride, ticks: Spell }

fn recording_of(visits: [Visit]) -> Recording {
  var track = Track(Point { x: 30 })
  _ = track.add(Point {})
  for visit in visits {
    spot = Point { x: visit.x, y: visit.y }
    while track.end().is_away_from(spot, visit.stride + 2) {
      _ = track.add(track.end().moved_toward(spot, visit.stride + 1))
    }

    for tick in 0..visit.ticks {
      _ = track.add(spot.moved_toward(Point {}, (visit.jiggle + 1) * (1 - tick % 2)))
    }
  }

  Recording.of(track) else panic("it has no steps")
}

test "whatever was recorded, a routine goes places within reach" (visits: [Visit], seed: u8) {
  set_time_limit(120s)
  var rng = random.new(seed)
  for routine in Habits(recording_of(visits)).routines(2, 1_000, 0, edit rng) {
    expect keeps_going_places(routine.track.points)
    expect routine.track.points.all(point => point.length() < F64(reach + 10))
  }
}
