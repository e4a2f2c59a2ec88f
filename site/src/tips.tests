import test_tabs { css, role, wait }
import ./opening { open_record, perfect, uneven }
import ./watching { is_in_window }

with test_tabs

test "the keyboard can find out what a mark stands for" {
  tab = open_record([uneven])
  tab.focus("Copy result")
  tab.press("tab")
  wait(500ms)
  expect tab.texts(role(:tooltip)) == ["0.2s: found 1 of 1"]
}

test "whatever the answers, the keyboard can read all that a mouse can" (hits: [Bool]) {
  set_time_limit(120s)
  drawn = List.filled_by(18, i => if hits.get(i) == true { "y" } else { "n" }).join("")
  tab = open_record([drawn])

  // A browser shows these only under a resting mouse.
  expect tab.count(css("main title, main [title]")) == 0

  // Between them, the tips have to account for every round.
  tab.focus("Copy result")
  var found = 0, played = 0
  for _ in 0..tab.count(css(".mark")) {
    tab.press("tab")
    wait(500ms)
    [tip] = tab.texts(role(:tooltip)) else panic("the mark has no tip")
    expect tab.name_of(css(".mark:focus")) == tip
    [.., right, "of", all] = tip.split(' ').list() else panic("the tip has no score")
    found += right.to_int() else panic("{right} isn't a number")
    played += all.to_int() else panic("{all} isn't a number")
  }

  expect played == 18 and found == drawn.bytes.count(answer => answer == 'y')
}

test "a mark's tip shows even when Tab scrolls to it" {
  set_time_limit(240s)
  tab = open_record([perfect], window: (568, 270))
  tab.focus("Copy result")
  var places = Set<Text>()
  for _ in 0..18 {
    tab.press("tab")
    wait(500ms)
    expect tab.texts(role(:tooltip)) == [tab.name_of(css(".mark:focus"))]
    expect is_in_window(tab.bounding_box(role(:tooltip)), 568, 270)
    places.add("{tab.bounding_box(css("main")).y}")
  }

  expect places.size > 1
}

test "a focused mark's tip goes at Escape, at the wheel, or with the focus" {
  set_time_limit(120s)
  tab = open_record([perfect], window: (568, 270))
  tab.focus("Copy result")
  tab.press("tab")
  wait(500ms)
  expect tab.is_visible(role(:tooltip))
  match each(0..3) {
    0 => tab.press("escape")
    1 => tab.scroll_by(css(".chart"), 0.0, 50.0)
    else => tab.focus("Copy result")
  }

  wait(500ms)
  expect not tab.is_visible(role(:tooltip))
}

test "a resting pointer gets a mark's tip too" {
  tab = open_record([perfect], window: (1_280, 760))
  tab.hover(css(".mark:nth-child(2)"))
  wait(500ms)
  expect tab.texts(role(:tooltip)) == ["0.6s: found 1 of 1"]
}
