// Reads the page as a player would, for page tests.
import json
import random
import test_tabs { BrowserTab, css, open_blank_tab, open_tab, wait }
import ./pose { Spot }
import ./rules/ladder { Ladder, Level, Trial, next_rung, trials_on }
import ./speaker { Speaker }

// Where a box's fingertip is in its drawing.
pub fn fingertip(tab: BrowserTab, box: Int) -> Spot {
  position_of(tab, ".place:nth-child({box + 1}) .glove")
}

// The element's transform has to begin "translate(X Y)".
pub fn position_of(tab: BrowserTab, selector: Str) -> Spot {
  transform = tab.attribute(css(selector), "transform") else ""
  (inside, _) = (transform.strip_prefix("translate(") else "").cut(')')
  spot_from(inside)
}

pub fn spot_from(text: Str) -> Spot {
  numbers = text.split(' ').list().filter_map(word => word.to_float())
  [x, y] = numbers else panic("{text} isn't a position")
  Spot { x, y }
}

pub fn fingertips(tab: BrowserTab) -> List<Spot> { List.filled_by(5, box => fingertip(tab, box)) }

// Swings the hand about with the arrow keys.
pub fn wiggle(tab: BrowserTab, seconds: Int) {
  for _ in 0..seconds {
    for key in ["left", "right", "up", "down"] {
      tab.key_down(key)
      wait(250ms)
      tab.key_up(key)
    }
  }
}

pub fn heading(tab: BrowserTab) -> Text { tab.texts(css(".message h2")).join(" ") }

pub const names: List<Text> = ["Mabel", "Otto", "Pip", "Wanda", "Gus"]

// Opens the page, and plays it as far as the start of the first round. It uses only keys, which
// lets a test stay in the simulated browser, where it's much quicker.
pub fn begin_game() -> BrowserTab {
  tab = open_tab("/")
  tab.set_frame_rate(10)
  tab.press_in("Start", "enter")
  warm_up(tab)
  tab
}

pub fn warm_up(tab: BrowserTab) {
  wiggle(tab, 4)
  tab.press_in("Begin round 1", "enter")
}

// Wiggles at random, and ranks the boxes by how well their fingers match the hand's movement of
// `delay_ms` earlier. It goes only by what's drawn.
pub fn suspects(tab: BrowserTab, delay_ms: Int, seed: Int = 0) -> List<Int> {
  var rng = random.new(seed), hands = List<Spot>(), fingers = List<List<Spot>>()
  lag = (delay_ms + 100) / 200
  for _ in 0..lag + 24 {
    key = ["left", "right", "up", "down"][rng.below(4)]
    tab.key_down(key)
    wait(200ms)
    tab.key_up(key)
    hands.push(position_of(tab, ".puck"))
    fingers.push(fingertips(tab))
  }

  boxes = List.filled_by(5, box => box)
  boxes.sorted_by(box => -likeness(hands[..24], fingers[lag..].map(tips => tips[box])))
}

// The correlation between two paths' steps, whatever the angle between them.
fn likeness(one: [Spot], other: [Spot]) -> F64 {
  var along = 0.0, across = 0.0, energy = 0.0
  for i in 1..one.size {
    (a, b) = (one[i] - one[i - 1], other[i] - other[i - 1])
    along += a.x * b.x + a.y * b.y
    across += a.x * b.y - a.y * b.x
    energy += b.x * b.x + b.y * b.y
  }

  along.hypot(across) / energy.sqrt()
}

// Plays the rounds that are left, and finds the box in those that have a "y" in `answers`.
pub fn play(tab: BrowserTab, answers: Str) {
  for i, answer in answers.bytes {
    delay = (tab.texts(css(".dial b"))[0].strip_suffix("s") else "").to_float() else 0.0
    ranked = suspects(tab, (delay * 1_000.0).to_int_clamped(), seed: i)
    tab.press("{ranked[if answer == 'y' { 0 } else { 4 }] + 1}")
    expect (heading(tab) == "Yes, you did that") == (answer == 'y')
    tab.press("enter")
  }
}

// What the page would have saved after a game with these answers.
pub fn saved_game(answers: Str) -> Text {
  var trials = List<Trial>()
  for i, answer in answers.bytes {
    ladder = Ladder.all[i % 3]
    level = Level { ladder, rung: next_rung(trials_on(ladder, trials)) }
    trials.push(Trial { level, is_right: answer == 'y' })
  }

  `{"latest":{"trials":` + json.encode(trials) + `}}`
}

pub fn open_with_history(saved: Str) -> BrowserTab {
  tab = open_blank_tab()
  tab.store(:local, "did-you-do-that", saved)
  tab.visit("/")
  tab
}

// With the real speaker, a test would have to run in Chromium.
pub data SilentSpeaker {}

pub SilentSpeaker is Speaker {
  fn play(self, _pitch: F64, _after_ms: Int, _ms: Int) {}
}
