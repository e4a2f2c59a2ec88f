fn track_along(xs: [Int]) -> Track {
  var track = Track(Point {})
  for x in xs { _ = track.add(Point { x }) }
  track
}

fn shuttle(steps: Int, distance: Int) -> Track {
  track_along(List.filled_by(steps, i => if i % 2 == 0 { distance } else { 0 }))
}

test "pauses and tremors are cut out, but a slow creep adds up" {
  track = track_along([0, 100, 100, 110, 90, 120, 130, 130])
  expect track.points.map(point => point.x) == [0, 100, 130]
  expect track.length() == 130
}

test "telling the boxes apart takes both time and distance" {
  expect shuttle(120, 4_000).is_telling()
  expect not shuttle(119, 4_000).is_telling()
  expect not shuttle(1_000, 3_999).is_telling()
}

test "a recording plays there and back" {
  recording = Recording.of(track_along([100, 300])) else panic("it has three points")
  expect List.filled_by(7, tick => recording.at(tick).x) == [0, 100, 300, 100, 0, 100, 300]
}

expect Recording.of(track_along([5, 10])) is none

expect shuttle(30, 4_000).progress(120) == :gathering(25)
expect shuttle(120, 3_999).progress(120) == :too_cramped
expect shuttle(120, 4_000).progress(120) == :enough
