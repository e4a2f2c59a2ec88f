import random
import test_tabs { open_tab, wait }
import ./opening { open_on_a_phone }
import ./playing { begin_game, start, wiggle }
import ./pose { Spot }
import ./speaker { SilentSpeaker, Speaker }
import ./watching { fingertip, heading }

with test_tabs, Speaker = SilentSpeaker {}

test "a drag across a box doesn't pick it, but a tap does" {
  tab = open_on_a_phone()
  tab.finger_down("Pick Wanda", 20.0, 60.0)
  tab.finger_move("Pick Wanda", 90.0, 60.0)
  tab.finger_up()
  expect heading(tab) == "One of these boxes is obeying you"
  tab.tap("Pick Wanda")
  expect heading(tab) == "Show them how you move"
}

test "nor does wiggling over a box with the mouse's button held" {
  tab = open_tab("/")
  tab.point_at("Pick Wanda", 40.0, 100.0)
  tab.pointer_down()
  tab.point_at("Pick Wanda", 140.0, 100.0)
  tab.pointer_up()
  expect heading(tab) == "One of these boxes is obeying you"

  // The wiggle still moves the hand.
  wait(500ms)
  expect fingertip(tab, 3) == Spot { x: 184.8, y: 98.0 }
}

test "not even if the wiggle ends where it began" {
  tab = open_tab("/")
  tab.point_at("Pick Wanda", 40.0, 100.0)
  tab.pointer_down()
  tab.point_at("Pick Wanda", 140.0, 100.0)
  tab.point_at("Pick Wanda", 45.0, 100.0)
  tab.pointer_up()
  expect heading(tab) == "One of these boxes is obeying you"
}

// The presses share a page, so that anything left over from one would show in the next.
test "a press picks a box exactly when it stays within 16 pixels all the way" {
  set_time_limit(120s)
  tab = begin_game()
  var rng = random.new(1), picks = 0
  for _ in 0..30 {
    start = Spot { x: F64(rng.between(20, 120)), y: F64(rng.between(20, 120)) }
    path = List.filled_by(rng.below(4), _ => {
      spread = [8, 8, 20, 200][rng.below(4)]
      start + Spot { x: F64(rng.between(-spread, spread)), y: F64(rng.between(-8, 8)) }
    })

    tab.point_at("Pick Pip", start.x, start.y)
    tab.pointer_down()
    for spot in path { tab.point_at("Pick Pip", spot.x, spot.y) }
    tab.pointer_up()

    is_picked = heading(tab) != "Which one is you?"
    expect is_picked == path.all(spot => (spot - start).length() <= 16.0)
    if is_picked {
      picks += 1
      tab.press("enter")
    }
  }

  expect 10 <= picks <= 25
}

test "a press on No idea that strays is a wiggle, even if it leaves the button and comes back" {
  set_time_limit(120s)
  tab = begin_game()
  wiggle(tab, 2)
  for (x, y) in [(50.0, 5.0), (10.0, -35.0)] {
    tab.point_at("No idea", 10.0, 5.0)
    tab.pointer_down()
    tab.point_at("No idea", x, y)
    tab.point_at("No idea", 10.0, 5.0)
    tab.pointer_up()
    expect heading(tab) == "Which one is you?"
  }

  tab.pointer_down()
  tab.point_at("No idea", 20.0, 5.0)
  tab.pointer_up()
  expect heading(tab) == "Fair enough"
}

test "so is a thumb's drag, but not its tap" {
  set_time_limit(120s)
  tab = open_on_a_phone()
  start(tab)
  wiggle(tab, 2)
  tab.finger_down("No idea", 20.0, 20.0)
  tab.finger_move("No idea", 60.0, 20.0)
  tab.finger_move("No idea", 20.0, 20.0)
  tab.finger_up()
  expect heading(tab) == "Which one is you?"
  tab.tap("No idea")
  expect heading(tab) == "Fair enough"
}
