// Reads the page as a player would, for page tests.
import json
import math { tau }
import random
import test_tabs { BrowserTab, css, open_blank_tab, open_tab, wait }
import ./pose { Spot }
import ./rules/ladder { Ladder, Level, Trial, next_rung, start_on, trials_on }
import ./rules/record { Record }
import ./speaker { Speaker }

// Where a box's fingertip is in its drawing.
pub fn fingertip(tab: BrowserTab, box: Int) -> Spot {
  position_of(tab, ".place:nth-child({box + 1}) .glove")
}

// The element's transform has to begin "translate(X Y)".
pub fn position_of(tab: BrowserTab, selector: Str) -> Spot {
  transform = tab.attribute(css(selector), "transform") else ""
  (inside, _) = (transform.strip_prefix("translate(") else "").cut(')')
  spot_from(inside)
}

pub fn spot_from(text: Str) -> Spot {
  numbers = text.split(' ').list().filter_map(word => word.to_float())
  [x, y] = numbers else panic("{text} isn't a position")
  Spot { x, y }
}

pub fn fingertips(tab: BrowserTab) -> List<Spot> { List.filled_by(5, box => fingertip(tab, box)) }

// Swings the hand about with the arrow keys.
pub fn wiggle(tab: BrowserTab, seconds: Int) {
  for _ in 0..seconds {
    for key in ["left", "right", "up", "down"] {
      tab.key_down(key)
      wait(250ms)
      tab.key_up(key)
    }
  }
}

pub fn heading(tab: BrowserTab) -> Text { tab.texts(css(".message h2")).join(" ") }

pub const names: List<Text> = ["Mabel", "Otto", "Pip", "Wanda", "Gus"]

// Opens the page, and plays it as far as the start of the first round. It uses only keys, which
// lets a test stay in the simulated browser, where it's much quicker.
pub fn begin_game() -> BrowserTab {
  tab = open_tab("/")
  start(tab)
  tab
}

pub fn warm_up(tab: BrowserTab) {
  wiggle(tab, 4)
  tab.press_in("Begin round 1", "enter")
}

// Wiggles at random, and ranks the boxes by how well their fingers match the hand's movement of
// `delay_ms` earlier. It goes only by what's drawn.
pub fn suspects(tab: BrowserTab, delay_ms: Int, seed: Int = 0) -> List<Int> {
  var rng = random.new(seed), hands = List<Spot>(), fingers = List<List<Spot>>()
  lag = (delay_ms + 100) / 200

  // A finger that's mostly its own ideas has to be watched for longer.
  interference = (tab.texts(css(".dial b"))[1].strip_suffix("%") else "").to_int() else 0
  looks = if interference > 64 { 48 } else { 24 }
  for _ in 0..lag + looks {
    key = ["left", "right", "up", "down"][rng.below(4)]
    tab.key_down(key)
    wait(200ms)
    tab.key_up(key)
    hands.push(position_of(tab, ".puck"))
    fingers.push(fingertips(tab))
  }

  boxes = List.filled_by(5, box => box)
  boxes.sorted_by(box => -likeness(hands[..looks], fingers[lag..].map(tips => tips[box])))
}

// The correlation between two paths' steps, whatever the angle between them.
fn likeness(one: [Spot], other: [Spot]) -> F64 {
  var along = 0.0, across = 0.0, energy = 0.0
  for i in 1..one.size {
    (a, b) = (one[i] - one[i - 1], other[i] - other[i - 1])
    along += a.x * b.x + a.y * b.y
    across += a.x * b.y - a.y * b.x
    energy += b.x * b.x + b.y * b.y
  }

  along.hypot(across) / energy.sqrt()
}

// Plays the rounds that are left. In `answers`, "y" finds the box, "n" picks a replay and "?" has
// no idea.
pub fn play(tab: BrowserTab, answers: Str) {
  for i, answer in answers.bytes {
    delay = (tab.texts(css(".dial b"))[0].strip_suffix("s") else "").to_float() else 0.0
    ranked = suspects(tab, (delay * 1_000.0).to_int_clamped(), seed: i)
    (key, verdict) = match answer {
      'y' => (ranked[0] + 1, "Yes, you did that")
      '?' => (0, "Fair enough")
      else => (ranked[4] + 1, "No, that was an old you")
    }

    tab.press("{key}")
    expect heading(tab) == verdict
    tab.press("enter")
  }
}

// Gives the same six answers on all three ladders.
pub fn on_each(answers: Str) -> Text {
  answers.bytes.map(answer => "{Char(answer)}".repeat(3)).join("")
}

fn trials_of(answers: Str, past: [Trial] = []) -> List<Trial> {
  var trials = List<Trial>()
  for i, answer in answers.bytes {
    ladder = Ladder.all[i % 3]
    level = Level { ladder, rung: next_rung(trials_on(ladder, trials), start_on(ladder, past)) }
    trials.push(Trial { level, is_right: answer == 'y' })
  }

  trials
}

// What the page saved before it kept a record, after a game with these answers.
pub fn saved_game(answers: Str, earlier: Str? = none) -> Text {
  json.fill(
    `{"latest": {"trials": ?, "earlier": ?}}`,
    trials_of(answers),
    earlier.map(game => trials_of(game)),
  )
}

pub const record_key = "did-you-do-that-record"

// The record after these games, played one after another.
pub fn record_of(games: [Text]) -> Record {
  var record = Record()
  for answers in games { record.add(trials_of(answers, past: record.answers())) }
  record
}

// The answers of each game that's in the browser's storage.
pub fn saved_answers(tab: BrowserTab) -> List<Text> {
  record = json.try_decode<Record>(tab.stored(:local, record_key) else "") else panic("no record")
  record.games.map(game => game.trials.map(one => if one.is_right { "y" } else { "n" }).join(""))
}

pub fn open_with_record(games: [Text]) -> BrowserTab {
  tab = open_blank_tab()
  tab.store(:local, record_key, json.encode(record_of(games)))
  tab.visit("/")
  tab
}

pub fn open_on_a_phone() -> BrowserTab {
  tab = open_blank_tab()
  tab.add_touch_screen()
  tab.resize(390, 740)
  tab.visit("/")
  tab
}

// Presses the button that starts a game, and plays as far as the start of the first round.
pub fn start(tab: BrowserTab, button: Str = "Start") {
  tab.set_frame_rate(10)
  tab.press_in(button, "enter")
  warm_up(tab)
}

// What the last screen says that it's showing.
pub fn showing(tab: BrowserTab) -> Text { tab.texts(css(".showing")).join(" ") }

// Shows a kept game on the last screen. The oldest is number 1.
pub fn choose(tab: BrowserTab, number: Int) {
  tab.press_in(css(".chooser [role=tab]:nth-child({number + 1})"), "enter")
}

// What each of the chart's marks stands for.
pub fn tips(tab: BrowserTab) -> List<Text> {
  List.filled_by(tab.count(css(".mark")), i => tab.name_of(css(".mark:nth-child({i + 1})")))
}

pub fn open_with_history(saved: Str) -> BrowserTab {
  tab = open_blank_tab()
  tab.store(:local, "did-you-do-that", saved)
  tab.visit("/")
  tab
}

// With the real speaker, a test would have to run in Chromium.
pub data SilentSpeaker {}

pub SilentSpeaker is Speaker {
  fn play(self, _pitch: F64, _after_ms: Int, _ms: Int) {}
}

// A pointer that's moved once in each frame, at ten frames a second. Each move takes
// Chromium about a quarter of a second, so the rules' own tests try the many ways of moving.
pub type Mouse { tab: BrowserTab, at: Spot }

// What's drawn in one frame. The hand and the fingers are in hundredths of the reach's radius.
pub data Frame { hand: Spot, fingers: List<Spot> }

// Takes a tab that has just been opened, and leaves the pointer at (x, y) in a wide window.
pub fn Mouse.new(tab: BrowserTab, x: F64, y: F64) -> Mouse {
  tab.resize(1_500, 500)
  tab.set_frame_rate(10)
  tab.point_at(css("main"), x, y)
  wait(200ms)
  Mouse { tab, at: Spot { x, y } }
}

pub fn Mouse.move_by(edit self, travel: Spot) {
  @at = @at + travel
  @tab.point_at(css("main"), @at.x, @at.y)
  wait(100ms)
}

// `path` says where the pointer is in each frame, and is shifted to begin where it is now.
pub fn Mouse.follow(edit self, frames: Int, path: fn(Int) -> Spot) {
  for frame in 0..frames { @move_by(path(frame + 1) - path(frame)) }
}

pub fn Mouse.film(edit self, frames: Int, path: fn(Int) -> Spot) -> List<Frame> {
  List.filled_by(frames, frame => {
    @move_by(path(frame + 1) - path(frame))
    frame_of(@tab)
  })
}

pub fn frame_of(tab: BrowserTab) -> Frame {
  Frame {
    hand: position_of(tab, ".puck") * (100.0 / 70.0),
    fingers: fingertips(tab).map(tip => (tip - Spot { x: 140.0, y: 98.0 }) * (100.0 / 64.0)),
  }
}

// Goes there and back in 17 frames, which is 1.7 seconds.
pub fn sweep(frame: Int, pixels: F64) -> Spot {
  Spot { x: pixels / 2.0 * (tau * F64(frame) / 17.0).sin(), y: 0.0 }
}

// Goes round once a second.
pub fn circle(frame: Int, pixels: F64) -> Spot {
  angle = tau * F64(frame) / 10.0
  Spot { x: angle.cos(), y: angle.sin() } * (pixels / 2.0)
}

// The box whose finger kept closest to where the hand had been `lag` frames earlier.
pub fn closest_follower(film: [Frame], lag: Int) -> Int {
  gaps = List.filled_by(5, box => {
    List.filled_by(film.size - lag, i => (film[i + lag].fingers[box] - film[i].hand).length()).sum()
  })

  [0, 1, 2, 3, 4].list().sorted_by(box => gaps[box])[0]
}

// How many pixels across the reach is, going by how far a short move takes the dot on the pad.
pub fn Mouse.measure_reach(edit self) -> F64 {
  wait(500ms)
  before = position_of(@tab, ".puck")
  travel = Spot { x: if before.x > 0.0 { -100.0 } else { 100.0 }, y: 0.0 }
  @move_by(travel)
  wait(500ms)
  moved = (position_of(@tab, ".puck") - before).length()
  @move_by(travel * -1.0)
  100.0 * 140.0 / moved
}
