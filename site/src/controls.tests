import random
import test_tabs { BrowserTab, css, open_tab, role, wait }
import ./opening { open_on_a_phone, open_record, perfect }
import ./playing { begin_game, circle }
import ./pose { Spot }
import ./watching { fingertip, heading, position_of }

with test_tabs

// At rest, Wanda's fingertip is at (140, 98), and a pixel moves it by 0.448.
test "a touch moves the hand by its travel, and not by where it lands" {
  tab = open_on_a_phone()
  tab.finger_down(css("main"), 40.0, 680.0)
  tab.finger_move(css("main"), 120.0, 680.0)
  tab.finger_up()
  wait(500ms)
  after_one = fingertip(tab, 3)
  expect 168.0 < after_one.x <= 176.0 and after_one.y == 98.0

  tab.finger_down(css("main"), 350.0, 700.0)
  tab.finger_move(css("main"), 350.0, 620.0)
  tab.cancel_touch()
  wait(500ms)
  expect fingertip(tab, 3).x == after_one.x and 62.0 <= fingertip(tab, 3).y < 70.0
}

// Circles with one touch until the warm-up is over, or for six seconds. Returns how many frames
// that took. `thumb` is the number of a touch that rests in a corner, and the lower lands first.
fn frames_to_warm_up(thumb: Int?) -> Int {
  tab = open_on_a_phone()
  tab.set_frame_rate(10)
  tab.press_in("Start", "enter")
  middle = Spot { x: 200.0, y: 600.0 }
  if thumb == 1 { tab.finger_down(css("main"), 20.0, 720.0, finger: 1) }
  tab.finger_down(css("main"), middle.x + 60.0, middle.y, finger: 2)
  if thumb == 3 { tab.finger_down(css("main"), 20.0, 720.0, finger: 3) }

  var frames = 0
  while frames < 60 and heading(tab) != "They’ve got your moves" {
    frames += 1
    spot = middle + circle(frames, 120.0)
    tab.finger_move(css("main"), spot.x, spot.y, finger: 2)
    wait(100ms)
  }

  wait(500ms)
  before = position_of(tab, ".puck")
  if thumb is some(finger) { tab.finger_up(finger) }
  wait(500ms)
  expect position_of(tab, ".puck") == before
  tab.finger_up(2)
  tab.close()
  frames
}

test "a resting thumb doesn't slow the warm-up, whichever touch landed first" {
  set_time_limit(6m)
  alone = frames_to_warm_up(thumb: none)
  expect 30 <= alone <= 35
  expect frames_to_warm_up(thumb: 1) == alone
  expect frames_to_warm_up(thumb: 3) == alone
}

// A pixel moves the dot on the pad by 0.49, and the moves are chosen to stay within reach.
test "however touches land, move and lift, the hand goes by just their total travel" {
  set_time_limit(6m)
  tab = open_on_a_phone()
  tab.set_frame_rate(10)
  var rng = random.new(1), touches = Map<Int, Spot>(), travel = Spot { x: 0.0, y: 0.0 }, shared = 0
  for _ in 0..50 {
    finger = rng.between(1, 3)
    if touches.get(finger) is some(spot) {
      if rng.chance(0.25) {
        tab.finger_up(finger)
        _ = touches.swap_remove(finger)
      } else {
        step = Spot {
          x: F64(rng.between(20, 40)) * (if travel.x > 0.0 { -1.0 } else { 1.0 }),
          y: F64(rng.between(20, 40)) * (if travel.y > 0.0 { -1.0 } else { 1.0 }),
        }

        tab.finger_move(css("main"), spot.x + step.x, spot.y + step.y, finger)
        touches[finger] = spot + step
        travel = travel + step
        if touches.size > 1 { shared += 1 }
      }
    } else {
      spot = Spot { x: F64(rng.between(100, 290)), y: F64(rng.between(620, 660)) }
      tab.finger_down(css("main"), spot.x, spot.y, finger)
      touches[finger] = spot
    }

    wait(400ms)
    expect (position_of(tab, ".puck") - travel * 0.49).length() < 0.2
  }

  expect shared >= 15
}

test "a touch goes on moving the hand after the button that it landed on has gone" {
  tab = open_on_a_phone()
  tab.finger_down("Pick Otto", 40.0, 60.0)
  tab.press("2")
  box = tab.bounding_box(css(".place:nth-child(2)"))
  tab.finger_move(css("main"), box.x + 140.0, box.y + 60.0)
  wait(500ms)
  expect (position_of(tab, ".puck") - Spot { x: 49.0, y: 0.0 }).length() < 0.2
}

test "a touch still scrolls the chart" {
  tab = open_record([perfect], window: (390, 500), has_touch: true)
  before = tab.bounding_box(css("h2")).y
  tab.finger_down(css("main"), 10.0, 400.0)
  tab.finger_move(css("main"), 10.0, 200.0)
  tab.finger_up()
  expect tab.bounding_box(css("h2")).y < before - 100.0
}

test "a pointer that leaves the page and comes back somewhere else doesn't move the hand" {
  tab = open_tab("/")
  tab.point_at(css("main"), 300.0, 200.0)
  tab.fire_event(css("main"), "pointerleave")
  tab.point_at(css("main"), 400.0, 150.0)
  wait(500ms)
  expect fingertip(tab, 3).x == 140.0 and fingertip(tab, 3).y == 98.0
}

test "a key that's still down when the tab is left doesn't go on moving the hand" {
  tab = open_tab("/")
  tab.key_down("left")
  wait(50ms)
  tab.hide()
  tab.show()
  wait(1s)
  expect 120.0 < fingertip(tab, 3).x < 135.0
}

test "a mouse can do the warm-up, and a round" {
  set_time_limit(120s)
  tab = open_tab("/")
  tab.set_frame_rate(10)
  tab.click("Start")
  shake_mouse(tab)
  tab.click("Begin round 1")
  shake_mouse(tab)
  tab.double_click("Pick Gus")
  expect tab.count(css(".lamps .hit, .lamps .miss")) == 1
}

fn shake_mouse(tab: BrowserTab) {
  for i in 0..20 {
    tab.point_at(css("main"), if i % 2 == 0 { 500.0 } else { 700.0 }, 600.0)
    wait(200ms)
  }
}

test "opposite arrow keys cancel out, until one is let go" {
  tab = begin_game()
  tab.key_down("left")
  tab.key_down("right")
  always(() => position_of(tab, ".puck") == Spot { x: 0.0, y: 0.0 }, () => wait(2s))
  expect tab.attribute(role(:progressbar), "aria-valuenow") == "0"

  tab.key_up("left")
  wait(1s)
  expect position_of(tab, ".puck") == Spot { x: 70.0, y: 0.0 }
  expect tab.is_visible("You’re at the edge")
}
