import test_tabs { BrowserTab, css, wait }
import ./playing { begin_game, suspects }
import ./speaker { SilentSpeaker, Speaker }
import ./watching { names }

fn heights(tab: BrowserTab, row: Int) -> List<F64> {
  line = tab.attribute(css(".trace:nth-child({row}) polyline"), "points") else ""
  line.split(' ').list().filter_map(pair => (pair.cut(',').1 else "").to_float())
}

expect line_for([Point {}, Point {}, Point { x: 5_000, y: -10_000 }], :upright)
  == "0.0,0.0 300.0,-18.0"

test "the obedient box's line is the hand's, 0.2s later, and a replay's isn't"
    with test_tabs, Speaker = SilentSpeaker {} {
  tab = begin_game()
  ranked = suspects(tab, 200)
  tab.press("{ranked[3] + 1}")
  expect tab.texts(css(".trace span")) == ["You", names[ranked[0]], names[ranked[3]]]

  // A line has a point for each 20 ms. The finger takes a moment to start following.
  (hand, obedient, replay) = (heights(tab, 1), heights(tab, 2), heights(tab, 3))
  expect hand.size == obedient.size and 245 <= hand.size <= 251
  expect obedient[50..] == hand[40..hand.size - 10]
  expect replay[50..] != hand[40..hand.size - 10]
}

test "the lines show the direction in which the hand moved"
    with test_tabs, Speaker = SilentSpeaker {} {
  (keys, label) = each((["up", "down"], "Up and down"), (["left", "right"], "Side to side"))
  tab = begin_game()
  for i in 0..6 {
    tab.key_down(keys[i % 2])
    wait(500ms)
    tab.key_up(keys[i % 2])
  }

  tab.press("1")
  expect tab.has_text(css(".traces figcaption"), label)
  expect heights(tab, 1).min() == -18.0
}
