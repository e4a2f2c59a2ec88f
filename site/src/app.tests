import test_tabs { BoundingBox, BrowserTab, css, open_tab, role, wait }
import ./opening { hopeless, in_old_format, open_page, perfect }
import ./playing { begin_game, play, show_record, suspects, warm_up, wiggle }
import ./pose { Spot }
import ./speaker { SilentSpeaker, Speaker }
import ./watching { fingertip, fingertips, heading }

with test_tabs

test "on the first screen, four fingers wave by themselves" {
  tab = open_tab("/")
  before = fingertips(tab)
  wait(500ms)
  after = fingertips(tab)
  expect List.filled_by(5, box => before[box] != after[box]) == [true, true, true, false, true]
}

// The finger's circle has a radius of 64 around (140, 98), and a pixel is 0.448 of those units.
test "the other one follows the pointer's travel" {
  tab = open_tab("/")
  tab.point_at(css("main"), 300.0, 200.0)
  tab.point_at(css("main"), 400.0, 150.0)
  wait(500ms)
  expect fingertip(tab, 3) == Spot { x: 184.8, y: 75.6 }
}

test "it also follows an arrow key, until that's let go" {
  tab = open_tab("/")
  tab.key_down("left")
  wait(1s)
  tab.key_up("left")
  expect fingertip(tab, 3) == Spot { x: 76.0, y: 98.0 }

  tab.key_down("right")
  wait(100ms)
  tab.key_up("right")
  wait(1s)
  expect 98.0 < fingertip(tab, 3).x < 112.0
}

test "a wrong pick there switches that box off, and the right one starts the warm-up" {
  tab = open_tab("/")
  expect tab.is_visible("Pick Otto")
  tab.press("2")
  wait(1s)
  expect tab.texts(css(".machine.off .name")) == ["Otto"] and not tab.is_visible("Pick Otto")

  tab.press_in("Pick Wanda", "enter")
  expect heading(tab) == "Show them how you move" and tab.count(css(".machine.off")) == 0
}

test "the warm-up waits for three seconds of movement" {
  tab = open_tab("/")
  tab.click("Start")
  wait(10s)
  expect heading(tab) == "Show them how you move"
  expect tab.attribute(role(:progressbar), "aria-valuenow") == "0"

  wiggle(tab, 2)
  expect 62 <= ((tab.attribute(role(:progressbar), "aria-valuenow") else "").to_int() else 0) <= 68
  wiggle(tab, 2)
  expect heading(tab) == "They’ve got your moves"
}

test "a jiggle on the spot is asked to be bigger" {
  tab = open_tab("/")
  tab.click("Start")
  for i in 0..100 {
    key = if i % 2 == 0 { "left" } else { "right" }
    tab.key_down(key)
    wait(50ms)
    tab.key_up(key)
  }

  expect tab.is_visible("Bigger moves!") and heading(tab) == "Show them how you move"
}

// A drag can't scroll the page while the shelf is showing, so everything has to fit.
test "the shelf and the bench fit the window" {
  set_time_limit(120s)
  tab = open_tab("/")
  for (width, height) in [
    (320, 560), (375, 660), (390, 740), (667, 340), (844, 390), (768, 1024), (1366, 620),
  ] {
    tab.resize(width, height)
    expect tab.bounding_box(css("main")).height == F64(height)
    expect not tab.overflows_horizontally(css("html"))
  }
}

// Everything at the shelf that's there to be read or pressed.
const labels =
  "h1, h2, p, button:not(.pick), figcaption, .tally > *, .name, .key, .tag, .trace span, .guest"

fn expect_to_fit(tab: BrowserTab, width: Int, height: Int) {
  tab.resize(width, height)
  expect tab.bounding_box(css("main")).height == F64(height)
  expect not tab.overflows_horizontally(css("html, h1, h2, p, button, figcaption, .tag"))
  boxes = tab.bounding_boxes(css(labels))
  for i, box in boxes {
    expect 0.0 <= box.x <= F64(width) - box.width and 0.0 <= box.y <= F64(height) - box.height
    expect boxes[..i].filter(other => other.overlaps(box)) == []
  }

  // The wall cuts off whatever hangs below it.
  wall = tab.bounding_box(css(".wall"))
  expect tab.bounding_boxes(css(".name, .key, .tag")).all(box => box.y + box.height <= wall.height)
}

fn pick_a_neighbor(tab: BrowserTab, delay_ms: Int) {
  obedient = suspects(tab, delay_ms)[0]
  tab.press("{if obedient == 4 { 4 } else { obedient + 2 }}")
  wait(500ms)
  expect tab.texts(css(".tag")).sorted() == ["This was you", "✗ A replay"]
}

test "on a small phone, all the words are whole after the obedient box's neighbor is picked"
    with Speaker = SilentSpeaker {} {
  set_time_limit(3m)
  tab = begin_game()
  pick_a_neighbor(tab, delay_ms: 200)
  for (width, height) in [(568, 270), (320, 560), (667, 340)] { expect_to_fit(tab, width, height) }
}

fn expect_to_fit_anywhere(tab: BrowserTab) {
  for (width, height) in [
    (568, 270), (568, 320), (600, 340), (360, 640), (320, 560), (375, 660), (667, 340), (844, 390),
    (768, 1024), (1366, 620),
  ] {
    expect_to_fit(tab, width, height)
  }

  // A small window is quicker to draw.
  tab.resize(568, 270)
}

test "at every stage and size, each label at the shelf is whole, and clear of the others"
    with Speaker = SilentSpeaker {} {
  set_time_limit(10m)
  tab = open_page([hopeless])
  tab.set_frame_rate(10)
  expect_to_fit_anywhere(tab)

  tab.press_in(each("Start", "Guest game"), "enter")
  tab.key_down("left")
  wait(500ms)
  expect tab.is_visible("You’re at the edge")
  expect_to_fit_anywhere(tab)
  tab.key_up("left")
  wiggle(tab, 4)
  expect_to_fit_anywhere(tab)

  tab.press_in("Begin round 1", "enter")
  wiggle(tab, 2)
  expect tab.is_visible("That’s enough to go on")
  expect_to_fit_anywhere(tab)
  wait(10s)
  expect_to_fit_anywhere(tab)
  tab.press("1")
  tab.press("enter")
  tab.press("1")
  expect heading(tab) == "Too little to go on"
  expect_to_fit_anywhere(tab)

  // The third round has the longest messages.
  tab.press("enter")
  play(tab, "y")
  pick_a_neighbor(tab, delay_ms: 140)
  expect_to_fit_anywhere(tab)
}

const tight_windows = [(540, 720), (540, 680), (480, 660), (412, 664), (640, 800), (568, 270)]

fn expect_to_fit_tight_windows(tab: BrowserTab) {
  for (width, height) in tight_windows { expect_to_fit(tab, width, height) }
}

test "upright windows that are wide for their height fit too, with touch or a mouse"
    with Speaker = SilentSpeaker {} {
  set_time_limit(5m)
  tab = open_page([hopeless], has_touch: each(true, false))
  tab.set_frame_rate(10)
  expect_to_fit_tight_windows(tab)
  tab.press_in("Start", "enter")
  expect_to_fit_tight_windows(tab)
  warm_up(tab)
  expect_to_fit_tight_windows(tab)
  pick_a_neighbor(tab, delay_ms: 200)
  expect_to_fit_tight_windows(tab)
}

test "the title and the pad's caption both show after Play again, from far down the chart" {
  set_time_limit(5m)
  tab = open_page([hopeless], has_touch: each(true, false))
  tab.set_frame_rate(10)
  (width, height) = tight_windows[each(0..tight_windows.size)]
  tab.resize(width, height)
  show_record(tab)
  tab.scroll_by(css("h2"), 0.0, 1_000.0)
  expect tab.bounding_box(css("h1")).y < 0.0
  tab.click("Play again")
  for box in tab.bounding_boxes(css("h1, .pad figcaption")) {
    expect 0.0 <= box.y <= F64(height) - box.height
  }
}

// Where the shelf is in windows of many sizes, in all of which the message's button has to be
// whole, and clear of all else.
fn shelf_places(tab: BrowserTab) -> List<BoundingBox> {
  sizes = [(1366, 620), (650, 900), (600, 570), (375, 660), (320, 560), (600, 340), (568, 270)]
  sizes.map(((width, height)) => {
    tab.resize(width, height)
    expect tab.bounding_box(css("main")).height == F64(height)
    expect not tab.overflows_horizontally(css("html, .message button"))
    button = tab.bounding_box(css(".message button"))
    others = tab.bounding_boxes(css(".wall, h2, p, figure, svg"))
    expect button.y + button.height <= F64(height) and not others.any(box => box.overlaps(button))
    tab.bounding_box(css(".place:first-child"))
  })
}

test "No idea covers nothing, and the shelf stays put as it comes and goes"
    with Speaker = SilentSpeaker {} {
  set_time_limit(10m)
  tab = open_tab("/")
  tab.set_frame_rate(10)
  tab.press_in("Start", "enter")
  wiggle(tab, 4)
  places = shelf_places(tab)

  tab.press_in("Begin round 1", "enter")
  expect tab.is_visible("No idea") and shelf_places(tab) == places
  play(tab, "y?")
  wiggle(tab, 11)
  expect heading(tab) == "Time’s up. Which one was you?" and shelf_places(tab) == places
  tab.press("0")
  wait(500ms)
  expect heading(tab) == "Fair enough" and shelf_places(tab) == places
  tab.press("enter")
  expect tab.has_text(css(".message"), "yours will bluff") and shelf_places(tab) == places
}

test "the first screen's three buttons also fit windows of middling size" {
  set_time_limit(120s)
  tab = open_page([hopeless])
  for (width, height) in [(650, 900), (820, 580), (1024, 600), (1110, 600)] {
    expect_to_fit(tab, width, height)
  }
}

test "random use never breaks the page" {
  set_time_limit(120s)
  open_tab("/").run_random_steps(40)
}

test "nor does random use of the record, in either format" {
  set_time_limit(120s)
  tab = if each(true, false) {
    open_page([hopeless, perfect])
  } else {
    open_page(old_save: in_old_format(perfect, earlier: hopeless))
  }

  show_record(tab)
  tab.run_random_steps(40)
}
