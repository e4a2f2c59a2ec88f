import test_tabs { BrowserTab, css, open_tab, role, wait }
import ./playing { begin_game, play, suspects, wiggle }
import ./pose { Spot }
import ./speaker { SilentSpeaker, Speaker }
import ./watching { Frame, closest_follower, fingertips, frame_of, heading, names, position_of }

with test_tabs, Speaker = SilentSpeaker {}

test "the box that's seen to follow the hand is the right one, and the rest switch off" {
  set_time_limit(120s)
  tab = begin_game()
  expect tab.texts(css(".dial")) == ["0.2s Delay", "0% Interference"]
  box = suspects(tab, 200)[0]
  tab.click("Pick {names[box]}")
  expect heading(tab) == "Yes, you did that"
  expect tab.is_visible("{names[box]} was following you, 0.2s late.")
  expect tab.texts(css(".tag")) == ["✓ You!"]
  expect tab.is_visible("Round 1 of 18") and tab.is_visible(role(:img, "1 right and 0 wrong"))

  wait(2s)
  expect tab.texts(css(".machine:not(.off) .name")) == [names[box]]

  tab.press("enter")
  expect tab.is_visible("Round 2 of 18") and tab.count(css(".machine.off")) == 0
  expect tab.texts(css(".dial")) == ["0s Delay", "8% Interference"]
}

test "picking a replay is wrong, and shows which box it should have been" {
  tab = begin_game()
  ranked = suspects(tab, 200)
  tab.press("{ranked[4] + 1}")
  expect heading(tab) == "No, that was an old you"
  expect tab.is_visible("You picked a replay. {names[ranked[0]]} was following you, 0.2s late.")
  expect tab.texts(css(".place:has(.yours) .name")) == [names[ranked[0]]]
  expect tab.texts(css(".place:has(.mistaken) .name")) == [names[ranked[4]]]

  // It's too late to take that back.
  tab.press("{ranked[0] + 1}")
  expect heading(tab) == "No, that was an old you"
  expect tab.is_visible(role(:img, "0 right and 1 wrong"))
}

test "having no idea is a miss, and shows which box it was" {
  tab = begin_game()
  name = names[suspects(tab, 200)[0]]
  tab.press("0")
  expect heading(tab) == "Fair enough"
  expect tab.texts(css(".message p")) == ["{name} was following you, 0.2s late."]
  expect tab.texts(css(".tag")) == ["This was you"]
  expect tab.texts(css(".place:has(.tag) .name")) == [name]
  expect tab.texts(css(".trace span")) == ["You", name]
  expect tab.is_visible("Round 1 of 18") and tab.count(css(".lamps .miss:first-child")) == 1

  wait(2s)
  expect tab.texts(css(".machine:not(.off) .name")) == [name]

  tab.press_in("Next round", "enter")
  expect tab.is_visible("Round 2 of 18") and tab.texts(css(".dial b")) == ["0s", "8%"]
}

test "it can be said after time's up, and then stands" {
  tab = begin_game()
  box = suspects(tab, 200)[0]
  wiggle(tab, 6)
  expect tab.is_visible("Pick a box, or press its number. If you can’t tell, say so.")
  tab.press("0")
  expect heading(tab) == "Fair enough" and tab.is_visible(role(:img, "0 right and 1 wrong"))

  wait(2s)
  screen = tab.screen()
  for key in [0, box + 1] {
    tab.press("{key}")
    expect tab.screen() == screen and tab.count(css(".machine.off")) == 4
  }
}

fn expect_0_to_do_nothing(tab: BrowserTab, at: Str) {
  screen = tab.screen()
  tab.press("0")
  expect heading(tab) == at and tab.screen() == screen
}

test "0 does nothing before round 1, or after a hit" {
  tab = open_tab("/")
  tab.set_frame_rate(10)
  expect_0_to_do_nothing(tab, at: "One of these boxes is obeying you")
  tab.press_in("Start", "enter")
  expect_0_to_do_nothing(tab, at: "Show them how you move")
  wiggle(tab, 4)
  expect_0_to_do_nothing(tab, at: "They’ve got your moves")
  tab.press_in("Begin round 1", "enter")
  tab.press("{suspects(tab, 200)[0] + 1}")
  expect_0_to_do_nothing(tab, at: "Yes, you did that")
}

test "a 0 that's held down doesn't answer the next round too" {
  tab = begin_game()
  wiggle(tab, 2)
  tab.key_down("0")
  tab.press_in("Next round", "enter")
  tab.key_repeat("0")
  expect heading(tab) == "Which one is you?"
}

test "having no idea after too little movement is unscored, and gives nothing away" {
  tab = begin_game()
  wiggle(tab, 1)
  tab.press("0")
  expect heading(tab) == "Too little to go on" and tab.count(css(".tag, .trace")) == 0
  expect tab.count(css(".machine.puzzled")) == 5

  tab.press_in("Try it again", "enter")
  expect tab.is_visible("Round 1 of 18") and tab.is_visible(role(:img, "0 right and 0 wrong"))
}

test "when the hand stops, four fingers keep moving" {
  tab = begin_game()
  box = suspects(tab, 200)[0]
  wait(1s)
  for _ in 0..10 {
    before = fingertips(tab)
    wait(300ms)
    after = fingertips(tab)
    expect List.filled_by(5, i => i).filter(i => before[i] == after[i]) == [box]
  }
}

test "a pick with too little movement is unscored, and gives nothing away" {
  tab = begin_game()
  wiggle(tab, 1)
  expect tab.is_visible("Keep wiggling…")
  tab.press_in("Pick Pip", "enter")
  expect heading(tab) == "Too little to go on" and tab.count(css(".tag")) == 0
  expect tab.count(css(".machine.puzzled")) == 5 and not tab.is_visible("Keep wiggling…")

  tab.press_in("Try it again", "enter")
  expect tab.is_visible("Round 1 of 18") and tab.is_visible(role(:img, "0 right and 0 wrong"))
  wiggle(tab, 2)
  expect tab.is_visible("That’s enough to go on")
}

test "after ten seconds, a round with no movement is unscored, and one with some asks for a pick" {
  tab = begin_game()
  wait(9500ms)
  expect heading(tab) == "Which one is you?" and tab.is_visible(role(:timer, "1 second left"))
  wait(700ms)
  expect heading(tab) == "Too little to go on"

  tab.press_in("Try it again", "enter")
  box = suspects(tab, 200)[0]
  wait(20s)
  expect heading(tab) == "Time’s up. Which one was you?" and tab.count(css(".machine.open")) == 0
  tab.press_in("Pick {names[box]}", "enter")
  expect heading(tab) == "Yes, you did that"
}

test "the ring turns green at the very moment from which a pick is scored" {
  set_time_limit(120s)
  tab = begin_game()
  tab.set_frame_rate(100)
  wait(200ms)

  // The first round is 0.2s late, so it takes 1.4s for 1.2s of movement to get through.
  (ticks, is_enough) = each((139, false), (140, true))
  for tick in 0..ticks by 20 {
    key = ["left", "up", "right", "down"][tick / 20 % 4]
    tab.key_down(key)
    wait(10ms * min(20, ticks - tick))
    tab.key_up(key)
  }

  expect tab.is_visible("That’s enough to go on") == is_enough
  tab.press("1")
  expect (heading(tab) != "Too little to go on") == is_enough
}

test "the round's clock keeps time, whatever the screen's rate" {
  set_time_limit(120s)
  tab = begin_game()
  tab.press("1")
  tab.set_frame_rate(each(30, 144))
  wait(200ms)
  tab.press("enter")
  wait(9950ms)
  expect heading(tab) == "Which one is you?"
  wait(100ms)
  expect heading(tab) == "Too little to go on"
}

test "the round's clock stops while the tab is hidden" {
  tab = begin_game()
  wait(2500ms)
  tab.hide()
  wait(1m)
  tab.show()
  wait(100ms)
  expect tab.is_visible(role(:timer, "8 seconds left"))
}

test "keys that aren't 0 or a box's number pick nothing" {
  tab = begin_game()
  wiggle(tab, 2)
  for key in ["6", "a", "enter", "ctrl+1", "ctrl+0"] { tab.press(key) }
  expect heading(tab) == "Which one is you?"
}

test "the dials and the hint follow the ladders" {
  tab = begin_game()
  expect tab.has_text(css(".message"), "If you stop")
  play(tab, "ynyyy")
  expect tab.texts(css(".dial")) == ["0.42s Delay", "18% Interference"]
  expect tab.has_text(css(".message"), "yours will bluff")
  expect tab.count(css(".lamps .hit")) == 4 and tab.count(css(".lamps .miss:nth-child(2)")) == 1
}

// The scales run from -70 degrees to 70, for 2 seconds and for 80%.
test "the needles point at their readings" {
  set_time_limit(120s)
  tab = begin_game()
  expect needle(tab, 1).contains("-56deg") and needle(tab, 2).contains("-70deg")
  wiggle(tab, 2)
  tab.press("1")
  tab.press("enter")
  expect needle(tab, 1).contains("-70deg") and needle(tab, 2).contains("-56deg")
}

fn needle(tab: BrowserTab, dial: Int) -> Text {
  tab.attribute(css(".dial:nth-child({dial}) .needle"), "style") else ""
}

test "nothing but its movement marks the obedient box out" {
  tab = begin_game()
  wiggle(tab, 2)
  expect tab.count(css(".machine.sly.open:not(.off)")) == 5 and tab.count(css(".pick")) == 5
  wait(10s)
  expect tab.count(css(".machine.watchful:not(.open)")) == 5 and tab.count(css(".tag")) == 0
}

test "movement between rounds doesn't carry into the next one" {
  tab = begin_game()
  tab.press("1")
  tab.key_down("up")
  wait(1s)
  tab.key_up("up")
  expect position_of(tab, ".puck") == Spot { x: 0.0, y: -70.0 }

  tab.press("enter")
  wait(1s)
  expect position_of(tab, ".puck") == Spot { x: 0.0, y: 0.0 }
  expect tab.attribute(role(:progressbar), "aria-valuenow") == "0"
}

test "nor does the warm-up's carry into the first" {
  tab = begin_game()
  wait(1s)
  expect position_of(tab, ".puck") == Spot { x: 0.0, y: 0.0 }
  expect tab.attribute(role(:progressbar), "aria-valuenow") == "0"
}

// Circles with the keys for two seconds and stops for one. Returns the last 130 frames, one for
// each tick, and the first in which the dot on the pad is at rest.
fn film_a_stop(tab: BrowserTab) -> (List<Frame>, Int) {
  tab.set_frame_rate(100)
  var film = List<Frame>()
  for tick in 0..300 {
    key = ["left", "up", "right", "down"][tick / 10 % 4]
    if tick < 200 { tab.key_down(key) }
    wait(10ms)
    if tick < 200 { tab.key_up(key) }
    if tick >= 170 { film.push(frame_of(tab)) }
  }

  rest = film.find_last_where(frame => frame.hand != film[129].hand) else panic("it never moved")
  (film, rest + 1)
}

test "holding still stops the first round's finger, but the fourth's is drifting in time" {
  set_time_limit(120s)
  (answers, delay) = each(("", 20), ("yyy", 60))
  tab = begin_game()
  play(tab, answers)
  (film, rest) = film_a_stop(tab)
  box = closest_follower(film[..rest + delay], lag: delay)
  followed = List.filled_by(film.size - delay, i => {
    (film[i + delay].fingers[box] - film[i].hand).length() < 0.5
  })

  if delay == 20 {
    expect not followed.has(false)
  } else {
    expect not followed[..=rest - 10].has(false) and not followed[rest]
  }
}
