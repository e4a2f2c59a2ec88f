import test_tabs { open_tab }
import ./playing { begin_game, suspects }
import ./speaker { SilentSpeaker, Speaker }

with test_tabs, Speaker = SilentSpeaker {}

test "a round is silent until its pick, and then four switches clack" {
  tab = begin_game()
  box = suspects(tab, 200)[0]
  expect Speaker.play.calls.is_empty()

  tab.press("{box + 1}")
  expect Speaker.play.calls.count(call => call.args.pitch == 1_900.0) == 4
  expect Speaker.play.calls[0].args.pitch == 523.0
}

test "an unscored pick makes no sound, and a wrong one groans" {
  tab = begin_game()
  tab.press("1")
  expect Speaker.play.calls.is_empty()

  tab.press("enter")
  tab.press("{suspects(tab, 200)[4] + 1}")
  expect Speaker.play.calls[0].args.pitch == 233.0
}

test "having no idea gets the four clacks, and no groan or chime" {
  tab = begin_game()
  _ = suspects(tab, 200)
  tab.press("0")
  tab.press("0")
  expect Speaker.play.calls.size == 8
  expect Speaker.play.calls.all(call => call.args.pitch == 1_900.0 or call.args.pitch == 170.0)
}

test "muting silences it, even after a reload" {
  tab = open_tab("/")
  tab.press_in("Mute", "enter")
  tab.reload()
  tab.press("1")
  expect Speaker.play.calls.is_empty()

  tab.press_in("Mute", "enter")
  tab.press("2")
  expect Speaker.play.calls.size == 2
}
