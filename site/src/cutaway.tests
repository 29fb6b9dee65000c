import test_tabs { BrowserTab, css, wait }
import ./helpers { Silence, character_in, open_board }
import ./speaker { Speaker }

with test_tabs, Speaker = Silence {}

fn said(tab: BrowserTab) -> List<Text> { tab.texts(css(".cutaway h2, .cutaway p")) }

fn flaps_in(tab: BrowserTab, selector: Str) -> Int {
  (tab.attribute(css(selector), "d") else "").bytes.count(command => command == 'M')
}

test "the cutaway follows the focus, and lists the flaps that are coming up" {
  tab = open_board()
  tab.press_in(css("#board"), "down")
  expect said(tab)
    == ["Inside drum 5 of row 2", "It rests on “V”. The next of its 40 flaps is “W”."]
  expect tab.texts(css(".cutaway .label")).join("") == "VWXYZ01234567"
  expect character_in(tab, ".cutaway") == "V"
}

test "the cutaway always has 40 flaps, and a lifted one points up and out" {
  tab = open_board()
  expect (flaps_in(tab, ".waiting"), flaps_in(tab, ".falling")) == (39, 0)
  tab.focus(css("#board"))
  tab.key_down("l")
  wait(1s)
  expect (flaps_in(tab, ".waiting"), flaps_in(tab, ".falling")) == (38, 1)
  expect said(tab)[1] == "Its flap is lifted, but the drum won't turn back."

  // Its edge is 24 above the hinge in a flap of 40, so it's 0.6 of its length up, and 0.8 out.
  expect tab.attribute(css(".falling"), "d") == "M21.9 1.7L74.7 -37.9"
}
