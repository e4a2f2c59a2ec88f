import test_tabs { BrowserTab, css, open_tab }
import ./speaker { Speaker }
import ./watching {
  SilentSpeaker, on_each, open_with_history, open_with_record, play, record_key, record_of,
  saved_answers, saved_game, start, wiggle,
}

with test_tabs, Speaker = SilentSpeaker {}

const perfect = "y".repeat(18)
const hopeless = "n".repeat(18)

test "the record begins with the two games that the page used to keep, and takes them just once" {
  set_time_limit(240s)
  tab = open_with_history(saved_game(on_each("yyynny"), earlier: perfect))
  for _ in 0..2 {
    start(tab)
    play(tab, hopeless)
    tab.reload()
  }

  expect saved_answers(tab) == [perfect, on_each("yyynny"), hopeless, hopeless]
}

test "games that are played in two tabs at once both join the record" {
  set_time_limit(240s)
  (one, other) = (open_tab("/"), open_tab("/"))
  start(one)
  play(one, hopeless[..17])
  start(other)
  play(other, on_each("ynnnnn"))

  // This tab's last round has run out meanwhile.
  one.press_in("Try it again", "enter")
  play(one, "n")
  expect saved_answers(one) == [on_each("ynnnnn"), hopeless]
}

test "a game joins the newest record, even if this tab hasn't heard of it" {
  set_time_limit(120s)
  tab = open_with_record([hopeless])
  start(tab)
  tab.store(:local, record_key, json.encode(record_of([hopeless, perfect])), is_heard: false)
  play(tab, hopeless)
  expect saved_answers(tab) == [hopeless, perfect, hopeless]
}

test "a tab that still has the old page can't write over the record" {
  set_time_limit(120s)
  tab = open_with_record([hopeless, hopeless, hopeless])
  tab.store(:local, "did-you-do-that", saved_game(perfect))
  start(tab)
  play(tab, hopeless)
  expect saved_answers(tab) == [hopeless, hopeless, hopeless, hopeless]
}

// Plays these rounds, and returns what the dials read in each.
fn dials_through(tab: BrowserTab, answers: Str) -> List<Text> {
  List.filled_by(answers.size, i => {
    reading = tab.texts(css(".dial b")).join(" ")
    play(tab, answers[i..i + 1])
    reading
  })
}

test "each ladder starts on its own limit, and a first hit climbs one rung" {
  set_time_limit(120s)
  tab = open_with_record(["yyn" + "yyn" + "yyn" + "ynn" + "ynn" + "yyn"])
  start(tab)
  expect tab.has_text(css(".message"), "yours will bluff")
  expect dials_through(tab, "yyynnn")
    == ["2s 0%", "0s 40%", "0.14s 6%", "2s 0%", "0s 48%", "0.28s 12%"]
}

test "a game starts on the limits over all the kept games, and not the last one's" {
  tab = open_with_history(saved_game(on_each("yyynny"), earlier: perfect))
  start(tab)
  expect tab.texts(css(".dial b")) == ["2s", "0%"]
}

test "a game goes by the record as it was when round 1 began" {
  set_time_limit(120s)
  (at_first, later, readings) = each(
    ([on_each("yyynny")].list(), List<Text>(), ["1s 0%", "0s 40%", "0.7s 30%", "1.2s 0%"]),
    (List<Text>(), [perfect].list(), ["0.2s 0%", "0s 8%", "0.14s 6%", "0.6s 0%"]),
  )

  tab = open_with_record([hopeless])
  tab.set_frame_rate(10)
  tab.press_in("Start", "enter")
  wiggle(tab, 4)
  tab.store(:local, record_key, json.encode(record_of(at_first)), is_heard: false)
  tab.press_in("Begin round 1", "enter")
  tab.store(:local, record_key, json.encode(record_of(later)))
  expect dials_through(tab, "ynnn") == readings.map(reading => "{reading}")
}
