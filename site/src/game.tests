import math { tau }
import test_tabs { BrowserTab, css, open_tab, wait }
import ./opening {
  hopeless, in_old_format, on_each, open_page, open_record, perfect, record_key, saved_answers,
  store_record, two_games,
}
import ./playing { choose, circle, dials_through, forget_shown, play, show_record, start, wiggle }
import ./pose { Spot }
import ./speaker { SilentSpeaker, Speaker }
import ./watching { Frame, closest_follower, frame_of, heading, position_of, showing }

with test_tabs, Speaker = SilentSpeaker {}

test "each ladder starts on its own limit, and a first hit climbs one rung" {
  set_time_limit(120s)
  tab = open_page(["yyn" + "yyn" + "yyn" + "ynn" + "ynn" + "yyn"])
  start(tab)
  expect tab.has_text(css(".message"), "yours will bluff")
  expect dials_through(tab, "yyynnn")
    == ["2s 0%", "0s 40%", "0.14s 6%", "2s 0%", "0s 48%", "0.28s 12%"]
}

test "a game starts on the limits over both games in an old save, and not the last one's" {
  tab = open_page(old_save: in_old_format(on_each("yyynny"), earlier: perfect))
  start(tab)
  expect tab.texts(css(".dial b")) == ["2s", "0%"]
}

test "a game goes by the record as it was when round 1 began" {
  set_time_limit(120s)
  (at_first, later, readings) = each(
    ([on_each("yyynny")].list(), List<Text>(), ["1s 0%", "0s 40%", "0.7s 30%", "1.2s 0%"]),
    (List<Text>(), [perfect].list(), ["0.2s 0%", "0s 8%", "0.14s 6%", "0.6s 0%"]),
  )

  tab = open_page([hopeless])
  tab.set_frame_rate(10)
  tab.press_in("Start", "enter")
  wiggle(tab, 4)
  store_record(tab, at_first, is_heard: false)
  tab.press_in("Begin round 1", "enter")
  store_record(tab, later)
  expect dials_through(tab, "ynnn") == readings.map(reading => "{reading}")
}

test "a guest's game starts from nothing, is marked throughout, and leaves the record alone" {
  set_time_limit(240s)
  tab = open_page(two_games)
  tab.set_frame_rate(10)
  show_record(tab)
  (screen, stored) = (tab.screen(), tab.stored(:local, record_key))

  tab.press_in("Guest game", "enter")
  always(
    () => tab.is_visible("Playing as a guest"),
    () => {
      wiggle(tab, 4)
      tab.press_in("Begin round 1", "enter")
      expect Set.of(dials_through(tab, hopeless)).size == 3
    },
  )

  expect showing(tab) == "A guest’s game, which isn’t saved"
  expect tab.texts(css(".limit")) == ["under 0.2s", "under 8%", "under 0.14s with 6%"]
  expect tab.has_text(css(".summary"), "in 0 of 18 rounds")
  expect tab.texts(css(".delay-label")).last() == "1s"
  expect tab.texts(css(".interference-label")).last() == "40%"
  expect tab.count(css(".earlier, .chooser, .forget")) == 0

  show_record(tab)
  expect tab.screen() == screen and tab.is_focused(css(".summary"))
  tab.reload()
  show_record(tab)
  expect tab.screen() == screen and tab.stored(:local, record_key) == stored
}

test "Play again starts another guest's game, and the owner's comes after Your record" {
  set_time_limit(240s)
  tab = open_page(two_games)
  start(tab, button: "Guest game")
  play(tab, hopeless)
  start(tab, button: "Play again")
  readings = dials_through(tab, on_each("ynnnnn"))
  expect [readings[0], readings[3]] == ["0.2s 0%", "0.6s 0%"]
  expect tab.is_visible("Playing as a guest") and saved_answers(tab) == two_games

  show_record(tab)
  start(tab, button: "Play again")
  expect tab.texts(css(".dial b"))[0] == "1.2s" and not tab.is_visible("Playing as a guest")
}

test "a guest who never has any idea stays on rung 1, and leaves the record alone" {
  set_time_limit(240s)
  tab = open_page([on_each("yyyyyn")])
  stored = tab.stored(:local, record_key)
  start(tab, button: "Guest game")
  expect Set.of(dials_through(tab, on_each("??????"))).size == 3
  expect tab.has_text(css(".summary"), "in 0 of 18 rounds")
  expect tab.texts(css(".limit")) == ["under 0.2s", "under 8%", "under 0.14s with 6%"]
  expect tab.stored(:local, record_key) == stored
}

// Forgets the oldest game in a tab of its own.
fn forget_elsewhere() {
  other = open_page()
  show_record(other)
  choose(other, 1)
  forget_shown(other)
  other.close()
}

test "a guest's chart outlasts the record, and the game after it is the owner's" {
  set_time_limit(240s)
  tab = open_page([on_each("yyynny")])
  start(tab, button: "Guest game")
  play(tab, hopeless)
  screen = tab.screen()
  forget_elsewhere()
  expect showing(tab) == "A guest’s game, which isn’t saved" and tab.screen() == screen
  expect tab.is_visible("Playing as a guest")

  show_record(tab)
  expect heading(tab) == "One of these boxes is obeying you"
  expect tab.texts(css(".message button")) == ["Start"] and not tab.is_visible("Playing as a guest")

  start(tab)
  play(tab, on_each("ynnnnn"))
  expect showing(tab) == "Game 1 of 1" and saved_answers(tab) == [on_each("ynnnnn")]
}

test "a game that another tab forgets stays on the screen, but the next starts afresh" {
  set_time_limit(120s)
  tab = open_record([on_each("yyynny")])
  choose(tab, 1)
  expect tab.is_visible("Guest game")
  forget_elsewhere()
  expect showing(tab) == "No longer in your record"
  expect tab.texts(css(".limit")) == ["1s", "40%", "0.7s with 30%"]
  expect tab.texts(css(".limits button")) == ["Play again", "Copy result"]

  start(tab, button: "Play again")
  readings = dials_through(tab, "yyyy")
  expect [readings[0], readings[3]] == ["0.2s 0%", "0.6s 0%"]
}

// A pointer that's moved once in each frame, at ten frames a second. Each move takes
// Chromium about a quarter of a second, so the rules' own tests try the many ways of moving.
type Mouse { tab: BrowserTab, at: Spot }

// Takes a tab that has just been opened, and leaves the pointer at (x, y) in a wide window.
fn Mouse.new(tab: BrowserTab, x: F64, y: F64) -> Mouse {
  tab.resize(1_500, 500)
  tab.set_frame_rate(10)
  tab.point_at(css("main"), x, y)
  wait(200ms)
  Mouse { tab, at: Spot { x, y } }
}

fn Mouse.move_by(edit self, travel: Spot) {
  @at = @at + travel
  @tab.point_at(css("main"), @at.x, @at.y)
  wait(100ms)
}

// `path` says where the pointer is in each frame, and is shifted to begin where it is now.
fn Mouse.follow(edit self, frames: Int, path: fn(Int) -> Spot) {
  for frame in 0..frames { @move_by(path(frame + 1) - path(frame)) }
}

fn Mouse.film(edit self, frames: Int, path: fn(Int) -> Spot) -> List<Frame> {
  List.filled_by(frames, frame => {
    @move_by(path(frame + 1) - path(frame))
    frame_of(@tab)
  })
}

// How many pixels across the reach is, going by how far a short move takes the dot on the pad.
fn Mouse.measure_reach(edit self) -> F64 {
  wait(500ms)
  before = position_of(@tab, ".puck")
  travel = Spot { x: if before.x > 0.0 { -100.0 } else { 100.0 }, y: 0.0 }
  @move_by(travel)
  wait(500ms)
  moved = (position_of(@tab, ".puck") - before).length()
  @move_by(travel * -1.0)
  100.0 * 140.0 / moved
}

// Goes there and back in 17 frames, which is 1.7 seconds.
fn sweep(frame: Int, pixels: F64) -> Spot {
  Spot { x: pixels / 2.0 * (tau * F64(frame) / 17.0).sin(), y: 0.0 }
}

fn distance_gone(film: [Frame], box: Int) -> F64 {
  List
    .filled_by(film.size - 1, i => (film[i + 1].fingers[box] - film[i].fingers[box]).length())
    .sum()
}

test "a player who sweeps 800 pixels gets a reach to match, and is followed all the way" {
  set_time_limit(6m)
  tab = open_tab("/")
  var mouse = Mouse(tab, 750.0, 250.0)
  tab.press_in("Start", "enter")
  while heading(tab) != "They’ve got your moves" { mouse.follow(17, frame => sweep(frame, 800.0)) }
  expect 800.0 <= mouse.measure_reach() <= 1_200.0

  // The first three rounds are late by about this many frames.
  for lag in [2, 0, 1] {
    tab.press("enter")
    film = mouse.film(if lag == 2 { 51 } else { 17 }, frame => sweep(frame, 800.0))
    found = closest_follower(film, lag)
    if lag == 2 {
      obeyed = distance_gone(film, found)
      for box in 0..5 {
        expect distance_gone(film, box).is_near(obeyed, 0.1 * obeyed)
      }
    }

    tab.press("{found + 1}")
    expect heading(tab) == "Yes, you did that"
  }

  tab.press("enter")
  expect tab.texts(css(".dial")) == ["0.6s Delay", "0% Interference"]
  film = mouse.film(51, frame => sweep(frame, 800.0))
  found = closest_follower(film, lag: 6)
  for i in 20..film.size {
    expect (film[i].fingers[found] - film[i - 6].hand).length() < 0.5
  }
}

test "the fitted reach lasts for the whole game, whatever is done in it, and no longer" {
  set_time_limit(6m)
  tab = open_tab("/")
  var mouse = Mouse(tab, 600.0, 250.0)
  tab.press_in("Start", "enter")
  mouse.follow(34, frame => sweep(frame, 800.0))
  fitted = mouse.measure_reach()
  expect fitted >= 800.0

  // This wiggle would have been plenty for a reach that wasn't fitted.
  tab.press_in("Begin round 1", "enter")
  mouse.follow(30, frame => circle(frame, 100.0))
  expect tab.is_visible("Bigger moves!")
  tab.press("1")
  expect heading(tab) == "Too little to go on"

  mouse.move_by(Spot { x: -550.0, y: 0.0 })
  tab.press("enter")
  for push in 1..=13 {
    mouse.move_by(Spot { x: 100.0, y: 0.0 })
    expect tab.is_visible("You’re at the edge") == (100.0 * F64(push) > fitted / 2.0)
  }

  mouse.move_by(Spot { x: -1_300.0, y: 0.0 })
  mouse.move_by(Spot { x: 100.0, y: 0.0 })
  expect not tab.is_visible("You’re at the edge")
  expect mouse.measure_reach().is_near(fitted, 0.01 * fitted)

  for round in 1..=18 {
    while tab.count(css(".pad.enough")) == 0 { wiggle(tab, 1) }
    if round == 18 { expect mouse.measure_reach().is_near(fitted, 0.01 * fitted) }
    tab.press("1")
    tab.press("enter")
  }

  tab.press_in("Play again", "enter")
  mouse.follow(6, frame => Spot { x: 100.0 * F64(frame), y: 0.0 })
  mouse.follow(35, frame => circle(frame, 200.0))
  tab.press_in("Begin round 1", "enter")
  expect mouse.measure_reach().is_near(286.0, 1.0)
}
