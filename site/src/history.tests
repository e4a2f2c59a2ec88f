import test_tabs { open_tab }
import ./speaker { Speaker }
import ./watching {
  SilentSpeaker, on_each, open_with_history, open_with_record, play, record_key, record_of,
  saved_answers, saved_game, start,
}

with test_tabs, Speaker = SilentSpeaker {}

const perfect = "y".repeat(18)
const hopeless = "n".repeat(18)

test "the record begins with the two games that the page used to keep, and takes them just once" {
  set_time_limit(240s)
  tab = open_with_history(saved_game(on_each("yyynny"), earlier: perfect))
  for _ in 0..2 {
    start(tab)
    play(tab, hopeless)
    tab.reload()
  }

  expect saved_answers(tab) == [perfect, on_each("yyynny"), hopeless, hopeless]
}

test "games that are played in two tabs at once both join the record" {
  set_time_limit(240s)
  (one, other) = (open_tab("/"), open_tab("/"))
  start(one)
  play(one, hopeless[..17])
  start(other)
  play(other, on_each("ynnnnn"))

  // This tab's last round has run out meanwhile.
  one.press_in("Try it again", "enter")
  play(one, "n")
  expect saved_answers(one) == [on_each("ynnnnn"), hopeless]
}

test "a game joins the newest record, even if this tab hasn't heard of it" {
  set_time_limit(120s)
  tab = open_with_record([hopeless])
  start(tab)
  tab.store(:local, record_key, json.encode(record_of([hopeless, perfect])), is_heard: false)
  play(tab, hopeless)
  expect saved_answers(tab) == [hopeless, perfect, hopeless]
}

test "a tab that still has the old page can't write over the record" {
  set_time_limit(120s)
  tab = open_with_record([hopeless, hopeless, hopeless])
  tab.store(:local, "did-you-do-that", saved_game(perfect))
  start(tab)
  play(tab, hopeless)
  expect saved_answers(tab) == [hopeless, hopeless, hopeless, hopeless]
}
