import test_tabs { BrowserTab, css, open_blank_tab, open_tab, wait }
import ./helpers {
  Silence, all_drawn, all_lamp_words, drawn, drum_at, lamp_words, open_board,
  open_with_reduced_motion, read_out,
}
import ./lettering
import ./routes

with test_tabs, Speaker = Silence {}

test "the board clatters from blank to the next five departures" {
  tab = open_tab("/")
  expect drawn(tab, 1).is_blank()
  wait(1s)
  expect tab.count(css(".loose .plate")) > 0

  wait(3s)
  expect tab.count(css(".loose .plate")) == 0
  expect all_drawn(tab) == [
    "0900AMSTERDAM    1",
    "0906VENEZIA      6",
    "0910KOBENHAVN   11",
    "0917LISBOA       2",
    "0922ST. PANCRAS  7",
  ]
  expect all_lamp_words(tab).all(words => words == "ON TIME")
  expect read_out(tab, 3) == "09:10 to KOBENHAVN, platform 11"
}

test "the button riffles every row, even if it's pressed twice, and they all come back to words" {
  tab = open_board()
  before = all_drawn(tab)
  tab.click("Riffle them all")
  wait(300ms)
  tab.click("Riffle them all")
  wait(700ms)
  expect all_lamp_words(tab).all(words => words == "COASTING")

  wait(7s)
  after = all_drawn(tab)
  expect after != before
  for row, line in after {
    expect routes.trains.any(train => train.name() == line[4..16].trim())
    expect (line[..4], line[16..]) == (before[row][..4], before[row][16..])
  }
}

test "the times are on the visitor's own clock" {
  tab = open_blank_tab()
  tab.set_time_zone("Asia/Kolkata")
  tab.visit("/")
  wait(4s)
  expect drawn(tab, 1).starts_with("143")
}

test "when the first train has gone, the board moves up" {
  tab = open_board()
  wait(50s)
  expect drawn(tab, 1) == "0900AMSTERDAM    1"
  wait(13s)
  expect drawn(tab, 1) == "0906VENEZIA      6" and drawn(tab, 4) == "0922ST. PANCRAS  7"
  expect drawn(tab, 5).starts_with("0925")
}

test "with reduced motion, the board doesn't move by itself" {
  set_time_limit(120s)
  tab = open_blank_tab()
  tab.set_reduced_motion(true)
  tab.visit("/")
  expect all_lamp_words(tab).all(words => words == "ON TIME")
  always(() => tab.count(css(".loose .plate")) == 0, () => wait(63s))
  expect drawn(tab, 1) == "0906VENEZIA      6"
}

test "nothing that a visitor clicks or types breaks the page" {
  set_time_limit(240s)
  tab = open_board()
  tab.set_frame_rate(4)
  tab.run_random_steps(30)
}

// Notes each top half that the first row's first letter shows, frame by frame.
fn watch(tab: BrowserTab, edit seen: List<Text>, time: Duration) {
  for _ in 0..=time.ms() / 16 {
    top = tab.attribute(drum_at(1, 5, inside: ".top .ink"), "d") else panic("it isn't drawn")
    if seen.last() != top { seen.push(top) }
    wait(16ms)
  }
}

test "through a spin, a new list and a departure, a drum shows every flap in order" {
  set_time_limit(240s)
  tab = open_board()
  tab.set_frame_rate(60)
  var seen = List<Text>()
  tab.press_in(css("#board"), "s")
  watch(tab, edit seen, 6s)
  tab.click("Ferries")
  watch(tab, edit seen, 4s)
  wait(45s)
  watch(tab, edit seen, 7s)
  expect drawn(tab, 1) == "0906TOBERMORY    6"

  // Neighbors such as E and F have the same top half, and so look like one.
  var in_order = List<Text>(), flap = 1
  while in_order.size < seen.size {
    if in_order.last() != lettering.top_halves[flap] { in_order.push(lettering.top_halves[flap]) }
    flap = (flap + 1) % 40
  }

  expect seen == in_order and seen.size > 20
}

test "a row that's coasting when the tab is hidden goes on from there when it's shown" {
  tab = open_board()
  tab.press_in(css("#board"), "s")
  wait(200ms)
  tab.hide()
  wait(10m)
  tab.show()
  wait(200ms)
  expect lamp_words(tab, 1) == "COASTING"
  wait(12s)
  expect drawn(tab, 1).starts_with("091") and all_lamp_words(tab).all(words => words == "ON TIME")
}

test "with reduced motion, what the visitor starts still takes its time" {
  set_time_limit(120s)
  tab = open_with_reduced_motion()
  tab.press_in(css("#board"), "space")

  // By now the clock has been looked at again, and the drum still has some way to go round.
  wait(2300ms)
  expect lamp_words(tab, 1).ends_with("TO GO")
}
