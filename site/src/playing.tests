// Plays the game as a player would, for page tests.
import math { tau }
import random
import test_tabs { BrowserTab, css, open_tab, wait }
import ./pose { Spot }
import ./watching { fingertips, heading, position_of }

// Swings the hand about with the arrow keys.
pub fn wiggle(tab: BrowserTab, seconds: Int) {
  for _ in 0..seconds {
    for key in ["left", "right", "up", "down"] {
      tab.key_down(key)
      wait(250ms)
      tab.key_up(key)
    }
  }
}

// Opens the page, and plays it as far as the start of the first round. It uses only keys, which
// lets a test stay in the simulated browser, where it's much quicker.
pub fn begin_game() -> BrowserTab {
  tab = open_tab("/")
  start(tab)
  tab
}

// Presses the button that starts a game, and plays as far as the start of the first round.
pub fn start(tab: BrowserTab, button: Str = "Start") {
  tab.set_frame_rate(10)
  tab.press_in(button, "enter")
  warm_up(tab)
}

pub fn warm_up(tab: BrowserTab) {
  wiggle(tab, 4)
  tab.press_in("Begin round 1", "enter")
}

// Wiggles at random, and ranks the boxes by how well their fingers match the hand's movement of
// `delay_ms` earlier. It goes only by what's drawn.
pub fn suspects(tab: BrowserTab, delay_ms: Int, seed: Int = 0) -> List<Int> {
  var rng = random.new(seed), hands = List<Spot>(), fingers = List<List<Spot>>()
  lag = (delay_ms + 100) / 200

  // A finger that's mostly its own ideas has to be watched for longer.
  interference = (tab.texts(css(".dial b"))[1].strip_suffix("%") else "").to_int() else 0
  looks = if interference > 64 { 48 } else { 24 }
  for _ in 0..lag + looks {
    key = ["left", "right", "up", "down"][rng.below(4)]
    tab.key_down(key)
    wait(200ms)
    tab.key_up(key)
    hands.push(position_of(tab, ".puck"))
    fingers.push(fingertips(tab))
  }

  boxes = List.filled_by(5, box => box)
  boxes.sorted_by(box => -likeness(hands[..looks], fingers[lag..].map(tips => tips[box])))
}

// The correlation between two paths' steps, whatever the angle between them.
fn likeness(one: [Spot], other: [Spot]) -> F64 {
  var along = 0.0, across = 0.0, energy = 0.0
  for i in 1..one.size {
    (a, b) = (one[i] - one[i - 1], other[i] - other[i - 1])
    along += a.x * b.x + a.y * b.y
    across += a.x * b.y - a.y * b.x
    energy += b.x * b.x + b.y * b.y
  }

  along.hypot(across) / energy.sqrt()
}

// Plays the rounds that are left. In `answers`, "y" finds the box, "n" picks a replay and "?" has
// no idea.
pub fn play(tab: BrowserTab, answers: Str) {
  for i, answer in answers.bytes {
    delay = (tab.texts(css(".dial b"))[0].strip_suffix("s") else "").to_float() else 0.0
    ranked = suspects(tab, (delay * 1_000.0).to_int_clamped(), seed: i)
    (key, verdict) = match answer {
      'y' => (ranked[0] + 1, "Yes, you did that")
      '?' => (0, "Fair enough")
      else => (ranked[4] + 1, "No, that was an old you")
    }

    tab.press("{key}")
    expect heading(tab) == verdict
    tab.press("enter")
  }
}

pub fn show_record(tab: BrowserTab) { tab.press_in("Your record", "enter") }

// Shows a kept game on the last screen. The oldest is number 1.
pub fn choose(tab: BrowserTab, number: Int) {
  tab.press_in(css(".chooser [role=tab]:nth-child({number + 1})"), "enter")
}

// Goes round once a second.
pub fn circle(frame: Int, pixels: F64) -> Spot {
  angle = tau * F64(frame) / 10.0
  Spot { x: angle.cos(), y: angle.sin() } * (pixels / 2.0)
}

pub fn forget_shown(tab: BrowserTab) {
  tab.press_in("Forget this game", "enter")
  tab.press_in("Forget it", "enter")
}

// Plays these rounds, and returns what the dials read in each.
pub fn dials_through(tab: BrowserTab, answers: Str) -> List<Text> {
  List.filled_by(answers.size, i => {
    reading = tab.texts(css(".dial b")).join(" ")
    play(tab, answers[i..i + 1])
    reading
  })
}
