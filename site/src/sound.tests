import test_tabs { css, wait }
import ./helpers { Silence, drum_at, lamp_words, open_board }

test "a flap is heard as it lands and at each bounce" with test_tabs, Speaker = Silence {} {
  tab = open_board()
  before = Speaker.play.calls.size
  expect Speaker.wake.calls.is_empty()
  tab.press_in(css("#board"), "space")
  wait(600ms)
  expect Speaker.wake.calls.size == 1
  expect Speaker.play.calls.size - before == 3
}

test "once the sound is off, it stays off after a reload" with test_tabs, Speaker = Silence {} {
  tab = open_board()
  expect tab.attribute("Sound", "aria-pressed") == "true"
  tab.click("Sound")
  before = Speaker.play.calls.size
  tab.reload()
  wait(1s)
  expect tab.attribute("Sound", "aria-pressed") == "false" and Speaker.play.calls.size == before

  tab.click("Sound")
  wait(500ms)
  expect Speaker.play.calls.size > before
}

test "the browser's own audio plays a flap without an error" with test_tabs {
  set_time_limit(120s)
  tab = open_board()
  tab.click(drum_at(1, 5))
  wait(1s)
  expect lamp_words(tab, 1).ends_with("TO GO")
}
