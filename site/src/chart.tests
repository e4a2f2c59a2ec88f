import test_tabs { BoundingBox, BrowserTab, css, role, wait }
import ./opening { hopeless, on_each, open_record, perfect }
import ./playing { choose }

with test_tabs

// Between them, these have two-digit counts on the lowest rungs, and marks up to the highest.
const full_record: List<Text> =
  List.filled(3, hopeless) + List.filled(5, on_each("ynynyn")) + [perfect, on_each("yyyyyn")].list()

fn is_in_window(box: BoundingBox, wide: Int, high: Int) -> Bool {
  0.0 <= box.x <= F64(wide) - box.width and 0.0 <= box.y <= F64(high) - box.height
}

test "at 390 by 760, the rank and the whole chart show without scrolling" {
  set_time_limit(120s)
  tab = open_record(each(full_record, List.filled(2, perfect)), window: (390, 760))
  for number in 0..=2 {
    choose(tab, number)
    expect not tab.overflows_horizontally(css("html"))
    expect tab.bounding_box(css("main")).y == 0.0
    expect tab.bounding_boxes(css("h2, .chart")).all(box => is_in_window(box, 390, 760))
  }

  // They come back into view after a game is forgotten, from farther down the page.
  tab.scroll_by(css("main"), 0.0, 500.0)
  tab.click("Forget this game")
  tab.click("Forget it")
  expect tab.bounding_boxes(css("h2, .chart")).all(box => is_in_window(box, 390, 760))
}

test "the last screen is never wider than the window" {
  set_time_limit(120s)
  tab = open_record(full_record, window: (320, 560))
  choose(tab, 10)
  for (wide, high) in [(320, 560), (568, 270), (810, 600), (1366, 620)] {
    tab.resize(wide, high)
    expect tab.bounding_boxes(css("button, dd, h2")).all(box => box.x + box.width <= F64(wide))
  }
}

test "on a phone, each count is big enough to read, fits its badge, and is clear of other marks" {
  set_time_limit(120s)
  tab = open_record(full_record, window: (390, 760))
  expect tab.texts(css(".count")).count(count => count.size == 2) >= 6
  (counts, badges) = (tab.bounding_boxes(css(".count")), tab.bounding_boxes(css(".count-badge")))
  for i, badge in badges {
    expect counts[i].height >= 10.0 and counts[i].width <= badge.width - 3.0
    expect badges.count(other => other.overlaps(badge)) == 1
    expect tab.bounding_boxes(css(".mark > circle")).count(mark => mark.overlaps(badge)) == 1
    expect not tab.bounding_boxes(css(".delay-label")).any(label => label.overlaps(badge))
  }
}

test "a mark's tip shows even when Tab scrolls to it" {
  set_time_limit(240s)
  tab = open_record([perfect], window: (568, 270))
  tab.focus("Copy result")
  var places = Set<Text>()
  for _ in 0..18 {
    tab.press("tab")
    wait(500ms)
    expect tab.texts(role(:tooltip)) == [tab.name_of(css(".mark:focus"))]
    expect is_in_window(tab.bounding_box(role(:tooltip)), 568, 270)
    places.add("{tab.bounding_box(css("main")).y}")
  }

  expect places.size > 1
}

test "a focused mark's tip goes at Escape, at the wheel, or with the focus" {
  set_time_limit(120s)
  tab = open_record([perfect], window: (568, 270))
  tab.focus("Copy result")
  tab.press("tab")
  wait(500ms)
  expect tab.is_visible(role(:tooltip))
  match each(0..3) {
    0 => tab.press("escape")
    1 => tab.scroll_by(css(".chart"), 0.0, 50.0)
    else => tab.focus("Copy result")
  }

  wait(500ms)
  expect not tab.is_visible(role(:tooltip))
}

test "a resting pointer gets a mark's tip too" {
  tab = open_record([perfect], window: (1_280, 760))
  tab.hover(css(".mark:nth-child(2)"))
  wait(500ms)
  expect tab.texts(role(:tooltip)) == ["0.6s: found 1 of 1"]
}

// The first mark's name, and the shape that's drawn on its circle.
fn first_mark(tab: BrowserTab) -> (Text, Text) {
  (tab.name_of(css(".mark:first-child")), tab.attribute(css(".mark:first-child path"), "d") else "")
}

test "a mark with both kinds of answer is green in proportion, and keeps a sliver of green" {
  tab = open_record([on_each("ynnnnn")] + List.filled(9, hopeless))
  expect first_mark(tab) == ("0.2s: found 1 of 58", "M 0 0 H -11 A 11 11 0 0 1 -9.5 -5.5 z")
  choose(tab, 1)
  expect first_mark(tab) == ("0.2s: found 1 of 4", "M 0 0 H -11 A 11 11 0 0 1 -0.0 -11.0 z")
}

test "one that's nearly all hits keeps a sliver for its miss" {
  tab = open_record(List.filled(9, perfect) + [on_each("yyyyyn")])
  expect tab.name_of(css(".mark:has(path.hit):nth-child(6)")) == "2s: found 54 of 55"
  expect tab.attribute(css(".mark:nth-child(6) path"), "d")
    == "M 0 0 H -11 A 11 11 0 1 1 -9.5 5.5 z"
}
