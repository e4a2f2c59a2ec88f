import clock { FakeRandom }
import test_tabs { BrowserTab, css, wait }
import ./speaker { Speaker }
import ./watching { SilentSpeaker, begin_game, names }

with test_tabs, Speaker = SilentSpeaker {}

// Every tab that's opened with the same seed is dealt the same game.
fn begin_seeded_game(seed: u64) -> BrowserTab {
  with Random = FakeRandom { seed } { begin_game() }
}

// Everything about a box that moves: its glove, its arm and its eyes.
fn drawing_of(tab: BrowserTab, box: Int) -> Text {
  var drawing = ""
  for (part, name) in [
    (".glove", "transform"),
    (".ribs", "d"),
    ("g:last-of-type > .pupil", "transform"),
  ] {
    value = tab.attribute(css(".place:nth-child({box + 1}) {part}"), name)
    drawing.add(value else panic("{part} isn't drawn"))
  }

  drawing
}

// Holds each key in turn, and notes how the five boxes are drawn after each.
fn film(tab: BrowserTab, keys: [Str]) -> List<List<Text>> {
  var films = List.filled(5, List<Text>())
  for key in keys {
    tab.key_down(key)
    wait(400ms)
    tab.key_up(key)
    for box in 0..5 { films[box].push(drawing_of(tab, box)) }
  }

  films
}

test "if the same round is played with two different hands, only one box is drawn differently" {
  seed = each(u64(1), 2, 3)
  tab = begin_seeded_game(seed)
  one = film(tab, ["left", "up", "right", "down", "left", "up"])
  tab.press("1")
  obedient = tab.texts(css(".place:has(.yours) .name"))
  tab.close()

  other = film(begin_seeded_game(seed), ["right", "down", "left", "up", "right", "down"])
  responding = List.filled_by(5, box => box).filter(box => one[box] != other[box])
  expect responding.size == 1 and responding.map(box => names[box]) == obedient
}

test "another visit is dealt another game" {
  tab = begin_seeded_game(1)
  one = film(tab, ["left"])
  tab.close()

  other = film(begin_seeded_game(2), ["left"])
  expect List.filled_by(5, box => box).count(box => one[box] != other[box]) >= 4
}
