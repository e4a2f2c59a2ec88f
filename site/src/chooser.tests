import test_tabs { BrowserTab, css }
import ./opening { hopeless, on_each, open_record, two_games }
import ./watching { showing }

with test_tabs

// The rungs at which a ladder's dots are drawn, from left to right.
fn plotted(tab: BrowserTab, ladder: Str) -> List<Int> {
  dots = List.filled_by(tab.count(css(".plot .ladder-{ladder} .dot")), i => {
    dot = css(".plot .ladder-{ladder} .dot:nth-of-type({i + 1})")
    (percent(tab.attribute(dot, "x")), percent(tab.attribute(dot, "y")))
  })

  dots.sorted_by(dot => dot.0).map(dot => 10 - (dot.1 / 10.0).to_int_clamped())
}

fn percent(text: Text?) -> F64 {
  (text?.strip_suffix("%") else "").to_float() else panic("it isn't a percentage")
}

test "there's no plot of one game, and a plot of two goes from rung 5 to rung 6" {
  count = each(1, 2)
  tab = open_record(two_games[..count])
  expect tab.count(css(".plot")) == count - 1
  if count == 2 {
    for ladder in ["delay", "interference", "both"] { expect plotted(tab, ladder) == [5, 6] }
  }
}

test "the plot has each game's own limits, oldest first" {
  tab = open_record(["yyn" + "yyn" + "yyn" + "ynn" + "ynn" + "yyn", hopeless, on_each("yyynnn")])

  // The third game climbs 3, 4, 6, 8, 7, 6 on delay, and 1, 2, 4, 6, 5, 4 on the others.
  expect plotted(tab, "delay") == [10, 0, 4]
  expect plotted(tab, "interference") == [5, 0, 2]
  expect plotted(tab, "both") == [0, 0, 2]
  expect tab.name_of(css("[role=tab]:nth-child(2)"))
    == "Game 1. Delay: at least 2s, Interference: 40%, Both at once: under 0.14s with 6%"
}

test "the plot doesn't dive to 0 for a game that found the box on the top rungs" {
  tab = open_record([on_each("yyyyyn"), on_each("yyynnn")])
  for ladder in ["delay", "interference", "both"] { expect plotted(tab, ladder) == [9, 10] }
}

test "the arrow keys choose a game" {
  tab = open_record(two_games)
  tab.focus("All games")
  for expected in ["Game 1 of 2", "Game 2 of 2", "All games"] {
    tab.press("right")
    expect showing(tab) == expected and tab.is_focused(css("[role=tab][aria-selected=true]"))
  }
}

test "a click or a tap on any of a game's dots chooses it" {
  set_time_limit(120s)
  by_touch = each(false, true)
  tab = open_record(List.filled(10, on_each("yynnyn")), window: (390, 1_200), has_touch: by_touch)
  for (number, ladder) in [(1, "delay"), (10, "both"), (4, "interference"), (5, "delay")] {
    dot = tab.bounding_box(css(".plot .ladder-{ladder} .dot:nth-of-type({number}) > *"))
    (x, y) = (dot.x + dot.width / 2.0, dot.y + dot.height / 2.0)
    if by_touch {
      tab.finger_down(css("main"), x, y)
      tab.finger_up()
    } else {
      tab.point_at(css("main"), x, y)
      tab.pointer_down()
      tab.pointer_up()
    }

    expect showing(tab) == "Game {number} of 10"
  }
}
