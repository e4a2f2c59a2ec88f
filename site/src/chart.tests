import test_tabs { BrowserTab, css }
import ./opening { hopeless, in_old_format, on_each, open_page, open_record, perfect }
import ./playing { choose, show_record }
import ./watching { bands, is_in_window, mark_at }

with test_tabs

fn axes(tab: BrowserTab) -> Text {
  tab.texts(css(".delay-label, .interference-label")).join(" ")
}

const close_axes = "0s 0.2s 0.4s 0.6s 0.8s 1s 0% 10% 20% 30% 40%"
const full_axes = "0s 0.4s 0.8s 1.2s 1.6s 2s 0% 20% 40% 60% 80%"

// These climb as follows, so the first two ladders' limits are 1, and could be anything up to 10.
//   Delay and interference: 1y 3n 2n 1y 2y 4y
//   Both:                   1y 3y 5n 4n 3n 2n
const low_answers = "yyy" + "nny" + "nnn" + "yyn" + "yyn" + "yyn"

test "with nothing above rung 5, the axes and the bands end there, though the words don't" {
  tab = open_record([low_answers])
  expect axes(tab) == close_axes

  // Now a second is 400 across, and a percent is 8 up.
  expect tab.attribute(css(".delay-label", text: "0.6s"), "x") == "320"
  expect tab.attribute(css(".interference-label", text: "30%"), "y") == "115"
  expect tab.attribute(css(".frontier"), "points") == "160.0 350.0 136.0 302.0 80.0 286.0"
  expect mark_at(tab, "360.0 110.0") == ("0.7s with 30%: found 0 of 1", "cross")
  expect bands(tab)[..2] == ["M 160.0 350.0 L 480.0 350.0", "M 80.0 286.0 L 80.0 30.0"]
  expect tab.texts(css(".doubt"))[0] == "Could be 0.2s to 2s"
}

// This uses the old format, where a game starts on rung 1 even after one that went high.
test "one mark above rung 5 keeps the full axes, and so does the outline of the game before" {
  (earlier, expected) = each((on_each("yyynny"), close_axes), (on_each("yyynyy"), full_axes))
  tab = open_page(old_save: in_old_format(low_answers, earlier))
  show_record(tab)
  expect axes(tab) == full_axes
  choose(tab, 2)
  expect axes(tab) == expected
}

test "the same limits are labeled You on the close axes, but have no room for that on the full ones" {
  (games, expected_axes, says_you) = each(
    ([on_each("yynnyn")].list(), close_axes, true),
    ([perfect, hopeless].list(), full_axes, false),
  )

  tab = open_record(games)
  expect tab.texts(css(".limit")) == ["0.6s", "24%", "0.42s with 18%"]
  expect axes(tab) == expected_axes and tab.is_visible(css(".chart text", text: "You")) == says_you
  expect tab.is_visible("Someone else")
}

// Between them, these have two-digit counts on the lowest rungs, and marks up to the highest.
const full_record: List<Text> =
  List.filled(3, hopeless) + List.filled(5, on_each("ynynyn")) + [perfect, on_each("yyyyyn")].list()

test "at 390 by 760, the rank and the whole chart show without scrolling" {
  set_time_limit(120s)
  tab = open_record(each(full_record, List.filled(2, perfect)), window: (390, 760))
  for number in 0..=2 {
    choose(tab, number)
    expect not tab.overflows_horizontally(css("html"))
    expect tab.bounding_box(css("main")).y == 0.0
    expect tab.bounding_boxes(css("h2, .chart")).all(box => is_in_window(box, 390, 760))
  }

  // They come back into view after a game is forgotten, from farther down the page.
  tab.scroll_by(css("main"), 0.0, 500.0)
  tab.click("Forget this game")
  tab.click("Forget it")
  expect tab.bounding_boxes(css("h2, .chart")).all(box => is_in_window(box, 390, 760))
}

test "the last screen is never wider than the window" {
  set_time_limit(120s)
  tab = open_record(full_record, window: (320, 560))
  choose(tab, 10)
  for (wide, high) in [(320, 560), (568, 270), (810, 600), (1366, 620)] {
    tab.resize(wide, high)
    expect tab.bounding_boxes(css("button, dd, h2")).all(box => box.x + box.width <= F64(wide))
  }
}

test "on a phone, each count is big enough to read, fits its badge, and is clear of other marks" {
  set_time_limit(120s)
  tab = open_record(full_record, window: (390, 760))
  expect tab.texts(css(".count")).count(count => count.size == 2) >= 6
  (counts, badges) = (tab.bounding_boxes(css(".count")), tab.bounding_boxes(css(".count-badge")))
  for i, badge in badges {
    expect counts[i].height >= 10.0 and counts[i].width <= badge.width - 3.0
    expect badges.count(other => other.overlaps(badge)) == 1
    expect tab.bounding_boxes(css(".mark > circle")).count(mark => mark.overlaps(badge)) == 1
    expect not tab.bounding_boxes(css(".delay-label")).any(label => label.overlaps(badge))
  }
}

// The first mark's name, and the shape that's drawn on its circle.
fn first_mark(tab: BrowserTab) -> (Text, Text) {
  (tab.name_of(css(".mark:first-child")), tab.attribute(css(".mark:first-child path"), "d") else "")
}

test "a mark with both kinds of answer is green in proportion, and keeps a sliver of green" {
  tab = open_record([on_each("ynnnnn")] + List.filled(9, hopeless))
  expect first_mark(tab) == ("0.2s: found 1 of 58", "M 0 0 H -11 A 11 11 0 0 1 -9.5 -5.5 z")
  choose(tab, 1)
  expect first_mark(tab) == ("0.2s: found 1 of 4", "M 0 0 H -11 A 11 11 0 0 1 -0.0 -11.0 z")
}

test "one that's nearly all hits keeps a sliver for its miss" {
  tab = open_record(List.filled(9, perfect) + [on_each("yyyyyn")])
  expect tab.name_of(css(".mark:has(path.hit):nth-child(6)")) == "2s: found 54 of 55"
  expect tab.attribute(css(".mark:nth-child(6) path"), "d")
    == "M 0 0 H -11 A 11 11 0 1 1 -9.5 5.5 z"
}
