import test_tabs { css, open_tab }
import ./opening { hopeless, open_page }
import ./playing { begin_game, wiggle }
import ./speaker { SilentSpeaker, Speaker }
import ./watching { heading }

with test_tabs, Speaker = SilentSpeaker {}

test "No idea is there from the start of a round until its verdict, for a guest too" {
  tab = open_page([hopeless])
  tab.set_frame_rate(10)
  expect not tab.is_visible("No idea")
  tab.press_in(each("Start", "Guest game"), "enter")
  expect not tab.is_visible("No idea")
  wiggle(tab, 4)
  expect not tab.is_visible("No idea")

  tab.press_in("Begin round 1", "enter")
  always(() => tab.is_visible("No idea") and not tab.is_focused("No idea"), () => wiggle(tab, 11))
  expect heading(tab) == "Time’s up. Which one was you?"
  tab.click("No idea")
  expect heading(tab) == "Fair enough" and not tab.is_visible("No idea")
  expect tab.is_focused("Next round") and tab.count(css(".lamps .miss")) == 1
}

test "a second Enter at Next round doesn't press No idea" {
  tab = begin_game()
  wiggle(tab, 2)
  tab.press_in("No idea", "enter")
  expect heading(tab) == "Fair enough"
  tab.press("enter")
  tab.press("enter")
  expect heading(tab) == "Which one is you?" and tab.is_visible("Round 2 of 18")
}

test "No idea keeps the focus when the time runs out" {
  tab = begin_game()
  tab.focus("No idea")
  wiggle(tab, 11)
  expect heading(tab) == "Time’s up. Which one was you?" and tab.is_focused("No idea")
}

// No idea takes turns in one spot with the buttons that lead on. Stet itself drops the second
// press.
test "a double click doesn't go on to press the button that takes the first one's place" {
  set_time_limit(120s)
  tab = open_tab("/")
  tab.set_frame_rate(10)
  tab.press_in("Start", "enter")
  wiggle(tab, 4)
  tab.double_click("Begin round 1")
  expect heading(tab) == "Which one is you?"
  tab.double_click("No idea")
  expect heading(tab) == "Too little to go on"
  tab.double_click("Try it again")
  expect heading(tab) == "Which one is you?"

  wiggle(tab, 2)
  spot = tab.bounding_box("No idea")
  tab.double_click("No idea")
  expect heading(tab) == "Fair enough" and tab.bounding_box("Next round").overlaps(spot)
  tab.double_click("Next round")
  expect heading(tab) == "Which one is you?" and tab.is_visible("Round 2 of 18")
}
