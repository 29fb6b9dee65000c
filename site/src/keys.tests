import test_tabs { css, wait }
import ./helpers {
  Silence, all_lamp_words, drum_at, halves, lamp_words, open_board, press_keys, row_part,
}
import ./speaker { Speaker }

with test_tabs, Speaker = Silence {}

const picture = css("#board")

test "the arrows pick a drum and stop at the edges, and Space flips it" {
  tab = open_board()
  tab.focus(picture)
  for key in ["up", "down", "down", "right", "left", "right"] { tab.press(key) }
  tab.press("space")
  tab.press("space")
  wait(600ms)
  expect halves(tab, 3, 6) == "?"
  expect all_lamp_words(tab) == ["ON TIME", "ON TIME", "COASTING", "ON TIME", "ON TIME"]
  wait(50ms)
  expect lamp_words(tab, 3) == "38 TO GO"
}

test "L holds a flap up until the key is let go, or the focus leaves" {
  tab = open_board()
  tab.focus(picture)
  tab.key_down("l")
  wait(2s)
  tab.key_repeat("l")
  expect lamp_words(tab, 1) == "HELD" and halves(tab, 1, 5) == "?"
  tab.key_up("l")
  wait(1s)
  expect lamp_words(tab, 1) == "ON TIME" and halves(tab, 1, 5) == "A"

  tab.key_down("l")
  wait(50ms)
  tab.focus("Riffle them all")
  wait(1s)
  expect lamp_words(tab, 1) == "ON TIME" and halves(tab, 1, 5) == "A"
}

test "S spins one drum and Enter the whole row, but the browser keeps its own shortcuts" {
  tab = open_board()
  tab.press_in(picture, "ctrl+s")
  wait(100ms)
  expect lamp_words(tab, 1) == "ON TIME"
  tab.press("s")
  wait(700ms)
  expect tab.count(css("#board .loose:has(.plate)")) == 1
  tab.press("enter")
  wait(700ms)
  expect tab.count(row_part(1, ".loose:has(.plate)")) == 18
}

test "the keys reach the far corner, where the cursor is drawn, and Enter riffles that row" {
  tab = open_board()
  tab.focus(picture)
  for _ in 0..20 {
    tab.press("down")
    tab.press("right")
  }

  expect tab.texts(css(".cutaway h2")) == ["Inside drum 18 of row 5"]
  expect tab.attribute(css(".cursor"), "transform") == tab.attribute(drum_at(5, 18), "transform")
  tab.press("enter")
  wait(300ms)
  expect all_lamp_words(tab) == ["ON TIME", "ON TIME", "ON TIME", "ON TIME", "COASTING"]
}

test "L keeps its flap if the focus moves while it's held, and then lets that one go" {
  tab = open_board()
  tab.focus(picture)
  tab.key_down("l")
  wait(200ms)
  tab.press("down")
  tab.key_repeat("l")
  wait(2s)
  expect all_lamp_words(tab)[..2] == ["HELD", "ON TIME"]
  tab.key_up("l")
  wait(1s)
  expect all_lamp_words(tab)[..2] == ["ON TIME", "ON TIME"]
}

test "L on a drum that the mouse is holding doesn't spin the one above" {
  set_time_limit(120s)
  tab = open_board()
  tab.hover(drum_at(3, 6))
  tab.pointer_down()
  tab.key_down("l")
  wait(300ms)
  expect all_lamp_words(tab) == ["ON TIME", "ON TIME", "HELD", "ON TIME", "ON TIME"]
}

test "each key disturbs just the row that's picked, whether or not a pointer is on its drum" {
  set_time_limit(120s)
  tab = open_board()
  tab.resize(each(1280, 390), 900)
  tab.click(drum_at(4, 2))
  for is_pointer_down in [false, true] {
    if is_pointer_down { tab.pointer_down() }
    for key in ["space", "s", "l", "enter"] {
      tab.key_down(key)
      wait(300ms)
      tab.key_up(key)
      expect all_lamp_words(tab).map(words => words != "ON TIME")
        == [false, false, false, true, false]
      expect tab.texts(css(".cutaway h2")) == ["Inside drum 2 of row 4"]
    }
  }
}

test "U is listed with the other keys" {
  tab = open_board()
  press_keys(tab, "down")
  expect tab.texts(css("#keys span")).last() == "U puts the row back."
}
