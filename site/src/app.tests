import test_tabs { css, open_tab, role, wait }
import ./opening { hopeless, in_old_format, open_page, open_record, perfect }
import ./playing { show_record, wiggle }
import ./pose { Spot }
import ./watching { fingertip, fingertips, heading }

with test_tabs

test "on the first screen, four fingers wave by themselves" {
  tab = open_tab("/")
  before = fingertips(tab)
  wait(500ms)
  after = fingertips(tab)
  expect List.filled_by(5, box => before[box] != after[box]) == [true, true, true, false, true]
}

// The finger's circle has a radius of 64 around (140, 98), and a pixel is 0.448 of those units.
test "the other one follows the pointer's travel" {
  tab = open_tab("/")
  tab.point_at(css("main"), 300.0, 200.0)
  tab.point_at(css("main"), 400.0, 150.0)
  wait(500ms)
  expect fingertip(tab, 3) == Spot { x: 184.8, y: 75.6 }
}

test "it also follows an arrow key, until that's let go" {
  tab = open_tab("/")
  tab.key_down("left")
  wait(1s)
  tab.key_up("left")
  expect fingertip(tab, 3) == Spot { x: 76.0, y: 98.0 }

  tab.key_down("right")
  wait(100ms)
  tab.key_up("right")
  wait(1s)
  expect 98.0 < fingertip(tab, 3).x < 112.0
}

test "a wrong pick there switches that box off, and the right one starts the warm-up" {
  tab = open_tab("/")
  expect tab.is_visible("Pick Otto")
  tab.press("2")
  wait(1s)
  expect tab.texts(css(".machine.off .name")) == ["Otto"] and not tab.is_visible("Pick Otto")

  tab.press_in("Pick Wanda", "enter")
  expect heading(tab) == "Show them how you move" and tab.count(css(".machine.off")) == 0
}

test "the warm-up waits for three seconds of movement" {
  tab = open_tab("/")
  tab.click("Start")
  wait(10s)
  expect heading(tab) == "Show them how you move"
  expect tab.attribute(role(:progressbar), "aria-valuenow") == "0"

  wiggle(tab, 2)
  expect 62 <= ((tab.attribute(role(:progressbar), "aria-valuenow") else "").to_int() else 0) <= 68
  wiggle(tab, 2)
  expect heading(tab) == "They’ve got your moves"
}

test "a jiggle on the spot is asked to be bigger" {
  tab = open_tab("/")
  tab.click("Start")
  for i in 0..100 {
    key = if i % 2 == 0 { "left" } else { "right" }
    tab.key_down(key)
    wait(50ms)
    tab.key_up(key)
  }

  expect tab.is_visible("Bigger moves!") and heading(tab) == "Show them how you move"
}

// Whether the shelf fits is checked in test/fit.mjs. This is about where the page is scrolled to.
test "the title and the pad's caption both show after Play again, from far down the chart" {
  set_time_limit(5m)
  (width, height) = each((540, 720), (540, 680), (480, 660), (412, 664), (640, 800), (568, 270))
  tab = open_record([hopeless], window: (width, height), has_touch: each(true, false))
  tab.set_frame_rate(10)
  tab.scroll_by(css("h2"), 0.0, 1_000.0)
  expect tab.bounding_box(css("h1")).y < 0.0
  tab.click("Play again")
  for box in tab.bounding_boxes(css("h1, .pad figcaption")) {
    expect 0.0 <= box.y <= F64(height) - box.height
  }
}

test "random use never breaks the page" {
  set_time_limit(120s)
  open_tab("/").run_random_steps(40)
}

test "nor does random use of the record, in either format" {
  set_time_limit(120s)
  tab = if each(true, false) {
    open_page([hopeless, perfect])
  } else {
    open_page(old_save: in_old_format(perfect, earlier: hopeless))
  }

  show_record(tab)
  tab.run_random_steps(40)
}
