import test_tabs { css, open_tab }
import ./opening {
  hopeless, in_old_format, old_key, on_each, open_page, open_record, perfect, record_key,
  saved_answers, store_record, two_games, uneven,
}
import ./playing {
  begin_game, choose, dials_through, forget_shown, play, show_record, start, warm_up, wiggle,
}
import ./speaker { SilentSpeaker, Speaker }
import ./watching { heading, showing, tips }

with test_tabs, Speaker = SilentSpeaker {}

test "there's no record if nothing usable was saved" {
  text = each(`{}`, "nonsense", in_old_format("yyy"), in_old_format(uneven).replace(":10", ":11"))
  tab = open_page(old_save: text)
  expect tab.is_visible("Start") and not tab.is_visible("Your record")
}

test "the games that the page used to keep are both in the record, in order" {
  tab = open_page(old_save: in_old_format(on_each("yyynny"), earlier: perfect))
  show_record(tab)
  expect showing(tab) == "All games" and tab.texts(css(".limit"))[0] == "at least 2s"
  expect tab.texts(css(".doubt"))[0] == "Could be 1s to 2s" and tips(tab).has("1.4s: found 1 of 2")
  choose(tab, 1)
  expect showing(tab) == "Game 1 of 2" and tab.texts(css("h2")) == ["Ghost in the machine"]
  choose(tab, 2)
  expect showing(tab) == "Game 2 of 2" and tab.texts(css(".limit"))[0] == "1s"
}

test "the record begins with the two games that the page used to keep, and takes them just once" {
  set_time_limit(240s)
  tab = open_page(old_save: in_old_format(on_each("yyynny"), earlier: perfect))
  for _ in 0..2 {
    start(tab)
    play(tab, hopeless)
    tab.reload()
  }

  expect saved_answers(tab) == [perfect, on_each("yyynny"), hopeless, hopeless]
}

test "games that are played in two tabs at once both join the record" {
  set_time_limit(240s)
  (one, other) = (open_tab("/"), open_tab("/"))
  start(one)
  play(one, hopeless[..17])
  start(other)
  play(other, on_each("ynnnnn"))

  // This tab's last round has run out meanwhile.
  one.press_in("Try it again", "enter")
  play(one, "n")
  expect saved_answers(one) == [on_each("ynnnnn"), hopeless]
}

test "a game joins the newest record, even if this tab hasn't heard of it" {
  set_time_limit(120s)
  tab = open_page([hopeless])
  start(tab)
  store_record(tab, [hopeless, perfect], is_heard: false)
  play(tab, hopeless)
  expect saved_answers(tab) == [hopeless, perfect, hopeless]
}

test "a game that the old page has just saved isn't lost, even if this tab hasn't heard of it" {
  set_time_limit(120s)
  tab = begin_game()
  tab.store(:local, old_key, in_old_format(uneven), is_heard: false)
  play(tab, hopeless)
  tab.reload()
  show_record(tab)
  choose(tab, 2)
  expect tab.texts(css("h2")) == ["Innocent bystander"]
  expect tab.count(css("polyline.earlier")) == 1
  expect tab.attribute(css("polyline.earlier"), "points") == "480.0 350.0 192.0 254.0 80.0 254.0"
}

test "a tab that still has the old page can't write over the record" {
  set_time_limit(120s)
  tab = open_page([hopeless, hopeless, hopeless])
  tab.store(:local, old_key, in_old_format(perfect))
  start(tab)
  play(tab, hopeless)
  expect saved_answers(tab) == [hopeless, hopeless, hopeless, hopeless]
}

test "a game that the browser won't save still gets its own chart" {
  set_time_limit(240s)
  tab = open_page(old_save: in_old_format(uneven))
  tab.set_storage_full(true)
  start(tab)
  play(tab, hopeless)
  expect tab.texts(css("h2")) == ["Innocent bystander"]

  // It's also the game that the next is compared with.
  tab.press_in("Play again", "enter")
  warm_up(tab)
  play(tab, hopeless)
  expect tab.attribute(css("polyline.earlier"), "points") == "80.0 350.0 80.0 350.0 80.0 350.0"
}

test "after an eleventh game, All games has ten" {
  set_time_limit(120s)
  tab = open_page(List.filled(10, hopeless))
  start(tab)
  play(tab, hopeless)
  expect showing(tab) == "Game 10 of 10"
  tab.press_in("All games", "enter")
  expect tab.has_text(css(".summary"), "in 0 of 180 rounds")
  expect tips(tab) == ["0.2s: found 0 of 60", "8%: found 0 of 60", "0.14s with 6%: found 0 of 60"]
}

test "a game that's abandoned with a round to go leaves the record alone" {
  set_time_limit(120s)
  tab = open_page(two_games)
  stored = tab.stored(:local, record_key)
  start(tab)
  play(tab, hopeless[..17])
  tab.reload()
  expect tab.stored(:local, record_key) == stored and tab.is_visible("Guest game")
}

test "a game that ends on no idea is saved at once, and just once" {
  set_time_limit(240s)
  tab = open_tab("/")
  start(tab)
  play(tab, on_each("yyyyy?")[..17])
  wiggle(tab, 4)
  for key in ["0", "0", "1"] { tab.press(key) }
  expect heading(tab) == "Fair enough" and tab.is_focused("See your chart")

  tab.reload()
  expect saved_answers(tab) == [on_each("yyyyyn")]
  show_record(tab)
  expect tab.has_text(css(".summary"), "in 15 of 18 rounds")
  expect tab.texts(css(".limit"))[0] == "1.8s"
  start(tab, button: "Play again")
  expect tab.texts(css(".dial b"))[0] == "1.8s"
}

test "a game is forgotten only after asking, and forgetting the last starts afresh" {
  set_time_limit(120s)
  tab = open_page([perfect, hopeless])
  tab.press("1")
  show_record(tab)
  expect not tab.is_visible("Forget this game")
  choose(tab, 2)
  for key in ["enter", "escape"] {
    tab.press_in("Forget this game", "enter")
    tab.press_in("Keep it", key)
    expect showing(tab) == "Game 2 of 2" and saved_answers(tab) == [perfect, hopeless]
  }

  forget_shown(tab)
  expect showing(tab) == "All games" and tab.texts(css(".limit"))[0] == "at least 2s"
  expect tab.is_focused(css(".summary"))

  choose(tab, 1)
  forget_shown(tab)
  expect tab.is_focused("Start") and not tab.is_visible("Your record")
  expect not tab.is_visible("Guest game")
  expect tab.count(css(".pick")) == 5 and saved_answers(tab) == []

  start(tab)
  readings = dials_through(tab, "ynnynny")
  expect [readings[0], readings[3], readings[6]] == ["0.2s 0%", "0.6s 0%", "1s 0%"]
}

test "forgetting one of ten identical games leaves nine" {
  tab = open_record(List.filled(11, hopeless))
  choose(tab, 4)
  forget_shown(tab)
  expect tab.has_text(css(".summary"), "in 0 of 162 rounds") and saved_answers(tab).size == 9
}

test "the games that the page used to keep can be forgotten for good" {
  tab = open_page(old_save: in_old_format(hopeless, earlier: perfect))
  for left in [[hopeless].list(), List<Text>()] {
    show_record(tab)
    choose(tab, 1)
    forget_shown(tab)
    tab.reload()
    expect saved_answers(tab) == left and tab.is_visible("Your record") == (left.size > 0)
  }

  expect tab.stored_keys(:local) == [record_key]
}

test "if the browser won't save the record, forgetting a game doesn't lose the other old one" {
  tab = open_page(old_save: in_old_format(hopeless, earlier: perfect))
  tab.set_storage_full(true)
  show_record(tab)
  choose(tab, 1)
  forget_shown(tab)
  expect tab.has_text(css(".summary"), "in 0 of 18 rounds")
  tab.reload()
  show_record(tab)
  expect tab.has_text(css(".summary"), "in 18 of 36 rounds")
}

// Each has one more hit than the one before.
const ten_games: List<Text> = List.filled_by(10, i => "y".repeat(i + 1) + "n".repeat(17 - i))

test "after a second tab has finished a game, it's still the one showing that's forgotten" {
  set_time_limit(240s)
  number = each(3, 1)
  tab = open_record(ten_games)
  choose(tab, number)

  other = open_tab("/")
  start(other)
  play(other, hopeless)
  expect showing(tab) == if number == 3 { "Game 2 of 10" } else { "No longer in your record" }
  expect tab.has_text(css(".summary"), "in {number} of 18 rounds")

  // Tab still reaches the other games.
  expect tab.count(css(`[role=tab][tabindex="0"]`)) == 1

  forget_shown(tab)
  expect showing(tab) == "All games"
  expect saved_answers(other)
    == ten_games[1..].filter(answers => answers != ten_games[number - 1]) + [hopeless]
}

test "nor does it matter if the record changes while the question is open, heard or not" {
  (number, is_heard) = (each(3, 1), each(true, false))
  tab = open_record(ten_games)
  choose(tab, number)
  tab.press_in("Forget this game", "enter")
  store_record(tab, ten_games + [hopeless], is_heard)
  tab.press_in("Forget it", "enter")
  expect saved_answers(tab)
    == ten_games[1..].filter(answers => answers != ten_games[number - 1]) + [hopeless]
}

test "when two tabs forget the same one of two identical games, the other stays" {
  tabs = [open_page([hopeless, hopeless]), open_tab("/")]
  for tab in tabs {
    show_record(tab)
    choose(tab, 1)
    tab.press_in("Forget this game", "enter")
  }

  for tab in tabs { tab.press_in("Forget it", "enter") }
  expect saved_answers(tabs[0]) == [hopeless]
}

test "All games gives way to the first screen when another tab forgets the last game" {
  (tab, other) = (open_page([hopeless]), open_tab("/"))
  for each_tab in [tab, other] { show_record(each_tab) }
  choose(other, 1)
  forget_shown(other)
  expect heading(tab) == "One of these boxes is obeying you"
}
