import test_tabs { css, open_tab }
import ./speaker { Speaker }
import ./watching { Frame, Mouse, SilentSpeaker, closest_follower, heading, sweep }

with test_tabs, Speaker = SilentSpeaker {}

fn distance_gone(film: [Frame], box: Int) -> F64 {
  List
    .filled_by(film.size - 1, i => (film[i + 1].fingers[box] - film[i].fingers[box]).length())
    .sum()
}

test "a player who sweeps 800 pixels gets a reach to match, and is followed all the way" {
  set_time_limit(6m)
  tab = open_tab("/")
  var mouse = Mouse(tab, 750.0, 250.0)
  tab.press_in("Start", "enter")
  while heading(tab) != "They’ve got your moves" { mouse.follow(17, frame => sweep(frame, 800.0)) }
  expect 800.0 <= mouse.measure_reach() <= 1_200.0

  // The first three rounds are late by about this many frames.
  for lag in [2, 0, 1] {
    tab.press("enter")
    film = mouse.film(if lag == 2 { 51 } else { 17 }, frame => sweep(frame, 800.0))
    found = closest_follower(film, lag)
    if lag == 2 {
      obeyed = distance_gone(film, found)
      for box in 0..5 {
        expect distance_gone(film, box).is_near(obeyed, 0.1 * obeyed)
      }
    }

    tab.press("{found + 1}")
    expect heading(tab) == "Yes, you did that"
  }

  tab.press("enter")
  expect tab.texts(css(".dial")) == ["0.6s Delay", "0% Interference"]
  film = mouse.film(51, frame => sweep(frame, 800.0))
  found = closest_follower(film, lag: 6)
  for i in 20..film.size {
    expect (film[i].fingers[found] - film[i - 6].hand).length() < 0.5
  }
}
