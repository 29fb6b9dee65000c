import test_tabs { css, wait }
import ./helpers { Silence, halves, open_board, remarks }
import ./speaker { Speaker }

with test_tabs, Speaker = Silence {}

const picture = css("#board")

test "the arrows pick a drum and stop at the edges, and Space flips it" {
  tab = open_board()
  tab.focus(picture)
  for key in ["up", "down", "down", "right", "left", "right"] { tab.press(key) }
  tab.press("space")
  tab.press("space")
  wait(600ms)
  expect halves(tab, 2, 5) == "?"
  expect remarks(tab) == ["ON TIME", "ON TIME", "COASTING", "ON TIME", "ON TIME"]
  wait(50ms)
  expect remarks(tab)[2] == "38 TO GO"
}

test "L holds a flap up until the key is let go, or the focus leaves" {
  tab = open_board()
  tab.focus(picture)
  tab.key_down("l")
  wait(2s)
  tab.key_repeat("l")
  expect remarks(tab)[0] == "HELD" and halves(tab, 0, 4) == "?"
  tab.key_up("l")
  wait(1s)
  expect remarks(tab)[0] == "ON TIME" and halves(tab, 0, 4) == "A"

  tab.key_down("l")
  wait(50ms)
  tab.focus("Riffle them all")
  wait(1s)
  expect remarks(tab)[0] == "ON TIME" and halves(tab, 0, 4) == "A"
}

test "S spins one drum and Enter the whole row, but the browser keeps its own shortcuts" {
  tab = open_board()
  tab.press_in(picture, "ctrl+s")
  wait(100ms)
  expect remarks(tab)[0] == "ON TIME"
  tab.press("s")
  wait(700ms)
  expect tab.count(css("#board .loose:has(.plate)")) == 1
  tab.press("enter")
  wait(700ms)
  expect tab.count(css("#row-0 .loose:has(.plate)")) == 18
}

test "the keys reach the far corner, where the cursor is drawn, and Enter riffles that row" {
  tab = open_board()
  tab.focus(picture)
  for _ in 0..20 {
    tab.press("down")
    tab.press("right")
  }

  expect tab.texts(css(".cutaway h2")) == ["Inside drum 18 of row 5"]
  expect tab.attribute(css(".cursor"), "transform") == tab.attribute(css("#drum-4-17"), "transform")
  tab.press("enter")
  wait(300ms)
  expect remarks(tab) == ["ON TIME", "ON TIME", "ON TIME", "ON TIME", "COASTING"]
}

test "L keeps its flap if the focus moves while it's held, and then lets that one go" {
  tab = open_board()
  tab.focus(picture)
  tab.key_down("l")
  wait(200ms)
  tab.press("down")
  tab.key_repeat("l")
  wait(2s)
  expect remarks(tab)[..2] == ["HELD", "ON TIME"]
  tab.key_up("l")
  wait(1s)
  expect remarks(tab)[..2] == ["ON TIME", "ON TIME"]
}

test "L on a drum that the mouse is holding doesn't spin the one above" {
  set_time_limit(120s)
  tab = open_board()
  tab.hover(css("#drum-2-5"))
  tab.pointer_down()
  tab.key_down("l")
  wait(300ms)
  expect remarks(tab) == ["ON TIME", "ON TIME", "HELD", "ON TIME", "ON TIME"]
}

test "each key disturbs just the row that's picked, whether or not a pointer is on its drum" {
  set_time_limit(120s)
  tab = open_board()
  tab.resize(each(1280, 390), 900)
  tab.click(css("#drum-3-1"))
  for is_pointer_down in [false, true] {
    if is_pointer_down { tab.pointer_down() }
    for key in ["space", "s", "l", "enter"] {
      tab.key_down(key)
      wait(300ms)
      tab.key_up(key)
      expect remarks(tab).map(remark => remark != "ON TIME") == [false, false, false, true, false]
      expect tab.texts(css(".cutaway h2")) == ["Inside drum 2 of row 4"]
    }
  }
}
