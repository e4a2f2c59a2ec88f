import clock { FakeRandom }
import test_tabs { BrowserTab, css, open_tab, wait }
import ./playing { begin_game }
import ./pose { Spot }
import ./speaker { SilentSpeaker, Speaker }
import ./watching { fingertip, heading, names }

with test_tabs, Speaker = SilentSpeaker {}

// Every tab that's opened with the same seed is dealt the same game.
fn begin_seeded_game(seed: u64) -> BrowserTab {
  with Random = FakeRandom { seed } { begin_game() }
}

// Everything about a box that moves: its glove, its arm and its eyes.
fn drawing_of(tab: BrowserTab, box: Int) -> Text {
  var drawing = ""
  for (part, name) in [
    (".glove", "transform"),
    (".ribs", "d"),
    ("g:last-of-type > .pupil", "transform"),
  ] {
    value = tab.attribute(css(".place:nth-child({box + 1}) {part}"), name)
    drawing.add(value else panic("{part} isn't drawn"))
  }

  drawing
}

// Holds each key in turn, and notes how the five boxes are drawn after each.
fn film(tab: BrowserTab, keys: [Str]) -> List<List<Text>> {
  var films = List.filled(5, List<Text>())
  for key in keys {
    tab.key_down(key)
    wait(400ms)
    tab.key_up(key)
    for box in 0..5 { films[box].push(drawing_of(tab, box)) }
  }

  films
}

test "if the same round is played with two different hands, only one box is drawn differently" {
  seed = each(u64(1), 2, 3)
  tab = begin_seeded_game(seed)
  one = film(tab, ["left", "up", "right", "down", "left", "up"])
  tab.press("1")
  obedient = tab.texts(css(".place:has(.yours) .name"))
  tab.close()

  other = film(begin_seeded_game(seed), ["right", "down", "left", "up", "right", "down"])
  responding = List.filled_by(5, box => box).filter(box => one[box] != other[box])
  expect responding.size == 1 and responding.map(box => names[box]) == obedient
}

test "another visit is dealt another game" {
  tab = begin_seeded_game(1)
  one = film(tab, ["left"])
  tab.close()

  other = film(begin_seeded_game(2), ["left"])
  expect List.filled_by(5, box => box).count(box => one[box] != other[box]) >= 4
}

test "a round reads the same, whichever box is obedient" {
  var screens = Set<Text>(), obedient = Set<Text>()
  for seed in 1..=4 {
    tab = begin_seeded_game(u64(seed))
    _ = film(tab, ["left", "up", "right", "down", "left", "up"])
    screens.add(tab.screen())
    tab.press("1")
    obedient.add(tab.texts(css(".place:has(.yours) .name"))[0])
    tab.close()
  }

  expect obedient.size > 1 and screens.size == 1
}

// The average length of a path's steps, leaving out those in which it's all but still.
fn speed_along(path: [Spot]) -> F64 {
  steps = List.filled_by(path.size - 1, i => (path[i + 1] - path[i]).length())
  moves = steps.filter(step => step >= 0.2)
  moves.sum() / F64(moves.size)
}

test "the decoys are drawn at the speed that the hand was seen to go in the warm-up" {
  set_time_limit(120s)

  // Holding a key in every third tick makes for a hand that's a third as fast.
  every_nth = each(1, 3)
  tab = open_tab("/")
  tab.set_frame_rate(100)
  tab.press_in("Start", "enter")
  var hand = List<Spot>()
  while heading(tab) != "They’ve got your moves" {
    key = if (hand.size + 20 * every_nth) / (40 * every_nth) % 2 == 0 { "left" } else { "right" }
    is_held = hand.size % every_nth == 0
    if is_held { tab.key_down(key) }
    wait(10ms)
    if is_held { tab.key_up(key) }
    hand.push(fingertip(tab, 3))
  }

  // The hand now rests, so all five keep to their routines.
  tab.press_in("Begin round 1", "enter")
  var paths = List.filled(5, List<Spot>())
  for _ in 0..500 {
    wait(10ms)
    for box in 0..5 { paths[box].push(fingertip(tab, box)) }
  }

  // A decoy may be a quarter of a second out in these five, and the drawing is rounded.
  usual = speed_along(hand)
  for path in paths { expect speed_along(path).is_near(usual, 0.06 * usual) }
}
