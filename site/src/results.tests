import test_tabs { css }
import ./opening { hopeless, on_each, open_page, open_record, perfect, uneven }
import ./playing { begin_game, choose, forget_shown, play, show_record, start, warm_up }
import ./speaker { SilentSpeaker, Speaker }
import ./watching { bands, mark_at, showing, tips }

with test_tabs, Speaker = SilentSpeaker {}

test "a whole game ends in a chart of its answers" {
  set_time_limit(240s)
  tab = begin_game()
  play(tab, uneven)

  expect tab.texts(css("h2")) == ["Prime suspect"]
  expect tab.has_text(css(".summary"), "You found your box in 12 of 18 rounds.")
  expect tab.texts(css("dl > div")) == [
    "Delay at least 2s Could be 1.8s to 2s",
    "Interference 24%",
    "Both at once 0.56s with 24% Could be 0.28s with 12% to 0.7s with 30%",
  ]

  // The chart's corner is at (80, 350). A second is 200 across, and a percent is 4 up.
  expect tab.attribute(css("polygon.region"), "points")
    == "80.0 350.0 480.0 350.0 192.0 254.0 80.0 254.0"
  expect tab.attribute(css(".delay-label", text: "1.2s"), "x") == "320"
  expect tab.attribute(css(".interference-label", text: "60%"), "y") == "115"
  expect tab.count(css(".mark")) == 15
  expect tab.texts(css(".count")) == ["2", "2", "2"]
  expect mark_at(tab, "440.0 350.0") == ("1.8s: found 1 of 1", "check")
  expect mark_at(tab, "80.0 254.0") == ("24%: found 2 of 2", "check")
  expect mark_at(tab, "80.0 222.0") == ("32%: found 0 of 2", "cross")
  expect mark_at(tab, "108.0 326.0") == ("0.14s with 6%: found 1 of 2", "hit")

  expect tab.count(css("polyline.earlier")) == 0

  // The chart outlasts a reload, and the next game is drawn over it.
  tab.reload()
  show_record(tab)
  expect tab.texts(css("h2")) == ["Prime suspect"]
  tab.press_in("Play again", "enter")
  warm_up(tab)
  expect tab.is_visible("Round 1 of 18")
  play(tab, hopeless)
  expect tab.texts(css("h2")) == ["Innocent bystander"]

  // This game began on rungs 10, 3 and 4, and came down from there.
  expect tab.texts(css(".limit")) == ["under 1s", "under 8%", "under 0.14s with 6%"]
  expect tab.attribute(css("polyline.earlier"), "points") == "480.0 350.0 192.0 254.0 80.0 254.0"
}

test "having no idea is a miss on the ladder, on the chart and in the copied result" {
  set_time_limit(240s)
  tab = begin_game()
  play(tab, on_each("yyy??y"))
  expect tab.has_text(css(".summary"), "in 12 of 18 rounds")
  expect tab.texts(css(".limit")) == ["1s", "40%", "0.7s with 30%"]
  expect tips(tab)[..5] == [
    "0.2s: found 1 of 1", "0.6s: found 1 of 1", "1s: found 2 of 2", "1.2s: found 0 of 1",
    "1.4s: found 0 of 1",
  ]

  tab.press_in("Copy result", "enter")
  expect tab.copied() == """
    Did You Do That? Prime suspect
    🟩🟩🟩⬛⬛🟩 Delay: 1s
    🟩🟩🟩⬛⬛🟩 Interference: 40%
    🟩🟩🟩⬛⬛🟩 Both at once: 0.7s with 30%
    """
}

test "a finished game opens on itself, and All games pools it with the one before" {
  set_time_limit(240s)
  tab = begin_game()
  play(tab, on_each("yyynny"))
  expect showing(tab) == "Game 1 of 1"
  expect tab.texts(css(".limit")) == ["1s", "40%", "0.7s with 30%"]
  expect tab.texts(css(".doubt"))
    == ["Could be 1s to 1.2s", "Could be 40% to 48%", "Could be 0.7s with 30% to 0.84s with 36%"]
  expect bands(tab)
    == ["M 280.0 350.0 L 320.0 350.0", "M 80.0 190.0 L 80.0 158.0", "M 220.0 230.0 L 248.0 206.0"]
  expect tips(tab)[..5] == [
    "0.2s: found 1 of 1", "0.6s: found 1 of 1", "1s: found 2 of 2", "1.2s: found 0 of 1",
    "1.4s: found 0 of 1",
  ]

  tab.reload()
  start(tab)
  play(tab, on_each("yynnyn"))
  expect showing(tab) == "Game 2 of 2" and tab.texts(css(".limit"))[0] == "1.2s"
  expect tips(tab)[..4]
    == ["1s: found 1 of 1", "1.2s: found 2 of 2", "1.4s: found 0 of 2", "1.6s: found 0 of 1"]
  expect tab.has_text(css(".summary"), "in 9 of 18 rounds") and tab.is_visible("The game before")
  expect tab.attribute(css("polyline.earlier"), "points") == "280.0 350.0 220.0 230.0 80.0 190.0"
  expect tab.has_text(css("small"), "rests on six rounds")
  expect tab.count(css(".doubt, .band")) == 0

  tab.press_in("All games", "enter")
  expect showing(tab) == "All games" and tab.texts(css("h2")) == ["Prime suspect"]
  expect tab.has_text(css(".summary"), "in 21 of 36 rounds")
  expect tab.texts(css(".limit")) == ["1.2s", "48%", "0.84s with 36%"]
  expect tab.texts(css(".doubt"))[0] == "Could be 1s to 1.2s"
  expect tips(tab).has("1.2s: found 2 of 3") and tab.has_text(css("small"), "rests on 12 rounds")
  expect not tab.is_visible("The game before") and tab.count(css(".earlier")) == 0

  choose(tab, 1)
  expect tab.has_text(css(".summary"), "in 12 of 18 rounds") and tab.count(css(".earlier")) == 0
}

test "a game that starts at the top and misses everything is under the lowest rung played" {
  set_time_limit(120s)
  tab = open_page([perfect])
  start(tab)
  play(tab, hopeless)
  expect tips(tab)[..6]
    == ["1s", "1.2s", "1.4s", "1.6s", "1.8s", "2s"].map(delay => "{delay}: found 0 of 1")
  expect tab.texts(css(".limit")) == ["under 1s", "under 40%", "under 0.7s with 30%"]
  expect tab.texts(css("h2")) == ["Innocent bystander"]
  expect tab.texts(css(".doubt"))[0] == "Could be 0s to 1s"

  tab.press_in("All games", "enter")
  expect tab.texts(css(".limit"))[0] == "0.6s" and tab.texts(css("h2")) == ["Person of interest"]
  expect tab.texts(css(".doubt"))[0] == "Could be 0.2s to 1.4s"
}

test "a game that starts high and finds the box half the time is credited with its hits" {
  set_time_limit(240s)
  tab = open_page([on_each("yyyyyn")])
  start(tab)
  play(tab, on_each("yyynnn"))
  expect tips(tab)[..3] == ["1.6s: found 0 of 1", "1.8s: found 1 of 2", "2s: found 2 of 3"]
  expect tab.texts(css(".limit")) == ["2s", "80%", "1.4s with 60%"]
  expect tab.texts(css(".doubt"))[0] == "Could be 0s to 2s"
  expect tab.texts(css("h2")) == ["Ghost in the machine"] and tab.texts(css(".self")) == ["You"]

  tab.press_in("All games", "enter")
  expect tab.texts(css(".limit"))[0] == "1.4s"
    and tab.texts(css(".doubt"))[0] == "Could be 1s to 2s"
}

test "if 0 ties with two rungs, the lower is the limit, in All games too, and the next game's start" {
  tab = open_record([on_each("yyynny"), on_each("yynnnn")])
  choose(tab, 2)
  expect tab.texts(css(".limit")) == ["1s", "40%", "0.7s with 30%"]
  expect tab.texts(css(".doubt"))[0] == "Could be 0s to 1.4s"
  expect tab.texts(css("h2")) == ["Prime suspect"]

  choose(tab, 1)
  forget_shown(tab)
  expect showing(tab) == "All games" and tab.has_text(css(".summary"), "in 6 of 18 rounds")
  expect tab.texts(css(".limit")) == ["1s", "40%", "0.7s with 30%"]
  start(tab, button: "Play again")
  expect tab.texts(css(".dial b")) == ["1s", "0%"]
}

test "the limit is still 0 if rung 1 was played, or if no rung with a hit ties with it" {
  (games, limit) = each(
    ([on_each("ynynnn")].list(), "under 0.2s"),
    ([on_each("yyynny"), on_each("ynnnnn")].list(), "under 0.4s"),
    ([perfect, hopeless].list(), "under 1s"),
  )

  tab = open_record(games)
  choose(tab, games.size)
  expect tab.texts(css(".limit"))[0] == limit and tab.texts(css("h2")) == ["Innocent bystander"]
}

test "the result can be copied" {
  tab = open_record([uneven])
  choose(tab, 1)
  tab.press_in("Copy result", "enter")
  expect tab.is_visible("Copied.")
  expect tab.copied() == """
    Did You Do That? Prime suspect
    🟩🟩🟩🟩🟩🟩 Delay: at least 2s
    🟩🟩⬛⬛🟩⬛ Interference: 24%
    ⬛🟩🟩🟩⬛⬛ Both at once: 0.56s with 24%
    """
}

test "All games is copied with the number of games in place of the squares" {
  tab = open_record([on_each("yyynny"), on_each("yynnyn")])
  tab.press_in("Copy result", "enter")
  expect tab.copied() == """
    Did You Do That? Prime suspect
    Over 2 games
    Delay: 1.2s
    Interference: 48%
    Both at once: 0.84s with 36%
    """
}

test "All games of just one rests on six rounds, and is copied as over 1 game" {
  tab = open_record([on_each("yyynny")])
  expect showing(tab) == "All games" and tab.has_text(css("small"), "rests on six rounds")
  tab.press_in("Copy result", "enter")
  expect tab.copied() == """
    Did You Do That? Prime suspect
    Over 1 game
    Delay: 1s
    Interference: 40%
    Both at once: 0.7s with 30%
    """
}
