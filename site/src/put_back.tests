// Putting a row back, on the page.
import test_tabs { BrowserTab, css, wait }
import ./helpers {
  Silence, all_drawn, all_lamp_words, drawn, drum_at, every_row, is_moving, lamp_at, lamp_words,
  name_in, open_board, open_phone, open_with_reduced_motion, post_timetable, press_and_rest,
  press_keys, row_part, tap_and_rest, timetable_field, wait_for_rest,
}
import ./samples { blank, three_names }
import ./speaker { Speaker }

with test_tabs, Speaker = Silence {}

const two_baths = "10:00, Bath, 1, +10\n10:01, Bath, 2, cancelled"

fn expect_no_undo(tab: BrowserTab, row: Int) {
  expect tab.is_disabled("Put row {row} back")
  always(
    () => not is_moving(tab),
    () => {
      press_keys(tab, "u")
      wait(300ms)
    },
  )
}

fn panel(tab: BrowserTab) -> Text { tab.texts(css(".choice p"))[0] }

test "the button sends one drum round by 39 flips, and then has nothing more to do" {
  set_time_limit(120s)
  tab = open_board(three_names)
  before = all_drawn(tab)
  expect_no_undo(tab, 1)
  tap_and_rest(tab, 1, 5)
  expect drawn(tab, 1) == "0900CALI         1"

  tab.click("Put row 1 back")
  expect all_lamp_words(tab) == ["39 TO GO", "ON TIME", "ON TIME", "ON TIME", "ON TIME"]
  always(
    () => tab.count(css("#board .loose .plate"))
      == tab.count(drum_at(1, 5, inside: ".loose .plate")),
    () => wait_for_rest(tab),
  )

  expect all_drawn(tab) == before and drawn(tab, 1) == "0900BALI         1"
  expect panel(tab) == "It was given BALI. Disturb it, and it picks its own."
  expect_no_undo(tab, 1)
}

test "U in either case goes back one step, after any wait" {
  set_time_limit(120s)
  tab = open_board(three_names)
  for _ in 0..2 { press_and_rest(tab, "space") }
  expect drawn(tab, 1) == "0900DALI         1"
  wait(30s)
  press_keys(tab, "ctrl+u")
  expect not is_moving(tab)
  press_and_rest(tab, each("u", "shift+u"))
  expect drawn(tab, 1) == "0900CALI         1"
  expect_no_undo(tab, 1)
}

test "each row has its own undo, and the button follows the panel" {
  set_time_limit(120s)
  tab = open_board(three_names)
  tap_and_rest(tab, 1, 5)
  tap_and_rest(tab, 2, 5)
  expect drawn(tab, 2) == "0906DALI         6"
  expect tab.is_visible("How row 2 chooses")
  tab.click("Put row 2 back")
  wait_for_rest(tab)
  expect drawn(tab, 1) == "0900CALI         1" and drawn(tab, 2) == "0906CALI         6"
  press_and_rest(tab, "up u")
  expect drawn(tab, 1) == "0900BALI         1"
}

test "touches with nothing spelled between them count as one, and the same words are no change" {
  set_time_limit(120s)
  tab = open_board(three_names)
  press_keys(tab, "down down space")
  wait(1s)
  expect lamp_words(tab, 3).ends_with("TO GO")
  press_and_rest(tab, "right space")
  expect drawn(tab, 3) == "0910BALI        11"
  press_and_rest(tab, "u")
  expect drawn(tab, 3) == "0910DALI        11"

  always(() => tab.is_disabled("Put row 3 back"), () => press_and_rest(tab, "space"))
  expect drawn(tab, 3) == "0910DALI        11"
  expect_no_undo(tab, 3)
}

test "a timetable's row gets its time, its platform and its remark back" {
  tab = open_board()
  post_timetable(tab, two_baths)
  expect drawn(tab, 2) == "1000BATH         1" and lamp_words(tab, 2) == "EXP 10:10"
  press_and_rest(tab, "down left space")
  expect drawn(tab, 2) == "1001BATH         2" and lamp_words(tab, 2) == "CANCELLED"
  wait(1s)
  press_keys(tab, "u")
  wait(5s)
  expect drawn(tab, 2) == "1000BATH         1" and lamp_words(tab, 2) == "EXP 10:10"
  expect panel(tab) == "It was given 10:00 BATH 1. Disturb it, and it picks its own."
}

test "a blank row goes back to blank, and has no undo once it has rolled back by itself" {
  set_time_limit(120s)
  tab = open_board()
  post_timetable(tab, two_baths)
  press_and_rest(tab, "down down down down space")
  expect drawn(tab, 5) == "1000BATH         1"
  wait(1s)
  press_keys(tab, "u")
  wait(5s)
  expect drawn(tab, 5) == blank and tab.count(row_part(5, ".lamp.unlit")) == 1
  expect panel(tab) == "It's blank. Disturb it, and it picks a departure."

  press_and_rest(tab, "space")
  expect not tab.is_disabled("Put row 5 back")
  wait(15s)
  expect drawn(tab, 5) == blank
  expect_no_undo(tab, 5)
}

test "after they're all riffled, each row can be put back" {
  set_time_limit(120s)
  tab = open_board()
  before = all_drawn(tab)
  tab.click("Riffle them all")
  wait(1s)
  wait_for_rest(tab)
  expect all_drawn(tab) != before
  for _ in 0..5 { press_and_rest(tab, "u down") }
  expect all_drawn(tab) == [
    "0900AMSTERDAM    1",
    "0906VENEZIA      6",
    "0910KOBENHAVN   11",
    "0917LISBOA       2",
    "0922ST. PANCRAS  7",
  ]
}

test "on a phone, each riffled row can be picked by its lamp and put back" {
  set_time_limit(120s)
  tab = open_phone(390, 844)
  before = Map.of(every_row, row => (row, drawn(tab, row)))
  tab.tap("Riffle them all")
  wait(1s)
  wait_for_rest(tab)
  expect drawn(tab, 2) != before.get(2)

  for row, words in before {
    tab.tap(lamp_at(row))
    expect tab.is_visible("How row {row} chooses") and not is_moving(tab)

    // A row may have come round to the name that it had.
    if drawn(tab, row) != words { tab.tap("Put row {row} back") }
    wait_for_rest(tab)
  }

  expect all_drawn(tab) == before.values() and drawn(tab, 2) == "0906VENEZIA      6"
}

test "a click on a lamp picks its row, even a blank one, and turns no drum" {
  set_time_limit(120s)
  tab = open_board(three_names)
  tap_and_rest(tab, 1, 5)
  tap_and_rest(tab, 2, 5)
  always(
    () => not is_moving(tab),
    () => {
      tab.click(lamp_at(1))
      wait(1s)
    },
  )

  expect tab.is_visible("How row 1 chooses")
  tab.click("Put row 1 back")
  wait_for_rest(tab)
  expect drawn(tab, 1) == "0900BALI         1" and drawn(tab, 2) == "0906DALI         6"

  post_timetable(tab, "10:00, Bath, 1")
  tab.click(lamp_at(5))
  expect_no_undo(tab, 5)
  expect drawn(tab, 5) == blank
}

test "the button is disabled while a row coasts, and works as soon as it has chosen" {
  tab = open_board(three_names)
  press_keys(tab, "down down space u")
  expect lamp_words(tab, 3) == "COASTING" and tab.is_disabled("Put row 3 back")
  wait(1s)
  expect panel(tab) == "It chose BALI, 37 flips away."
  tab.click("Put row 3 back")
  wait_for_rest(tab)
  expect drawn(tab, 3) == "0910DALI        11"
}

test "the button is disabled by a list without that name, and once its train has moved up" {
  set_time_limit(120s)
  tab = open_board(three_names)
  press_and_rest(tab, "space")
  tab.click("Ferries")
  wait_for_rest(tab)
  expect_no_undo(tab, 1)
  tab.click("Shared")
  wait_for_rest(tab)

  press_and_rest(tab, "down space")
  expect not tab.is_disabled("Put row 2 back")
  wait(1m)
  expect drawn(tab, 1) == "0906DALI         6"
  expect_no_undo(tab, 2)
}

// The rows whose undo the button offers, as each is picked by its lamp.
fn rows_with_undos(tab: BrowserTab) -> List<Int> {
  every_row.filter(row => {
    tab.click(lamp_at(row))
    not tab.is_disabled("Put row {row} back")
  })
}

test "an undo moves up with its train, and the button stays on its row" {
  set_time_limit(120s)
  tab = open_board(three_names)
  wait(49s)  // 09:00:53
  tab.click(drum_at(2, 5))
  wait(17s)  // 09:01:10
  before = all_drawn(tab)
  expect drawn(tab, 1) == "0906DALI         6"
  expect_no_undo(tab, 2)

  tab.click(lamp_at(1))
  expect not tab.is_disabled("Put row 1 back")
  tab.click("Put row 1 back")
  always(() => all_lamp_words(tab)[1..].all(words => words == "ON TIME"), () => wait_for_rest(tab))
  expect drawn(tab, 1) == "0906CALI         6" and all_drawn(tab)[1..] == before[1..]
  expect_no_undo(tab, 1)
}

test "an undo outlasts several departures, and a train that leaves takes its own along" {
  set_time_limit(120s)
  tab = open_board(three_names)
  for row in [1, 5] { tab.click(drum_at(row, 5)) }
  wait(66s)  // 09:01:10
  expect rows_with_undos(tab) == [4]
  wait(6m)  // 09:07:10
  expect rows_with_undos(tab) == [3] and drawn(tab, 3) == "0922DALI         7"
  tab.click(lamp_at(3))
  tab.click("Put row 3 back")
  wait_for_rest(tab)
  expect drawn(tab, 3) == "0922CALI         7"
}

test "an undo catches up with its train when names come back after a timetable" {
  set_time_limit(120s)
  nine_o_clock = Clock.now()
  tab = open_board(three_names)
  tap_and_rest(tab, 2, 5)
  expect name_in(tab, 2) == "DALI"
  post_timetable(tab, "10:00, Bath, 1")
  expect tab.is_disabled("Put row 2 back")

  wait(nine_o_clock + 70s - Clock.now())
  tab.click("Shared")
  wait_for_rest(tab)
  expect all_drawn(tab) == [
    "0906BALI         6",
    "0910CALI        11",
    "0917DALI         2",
    "0922BALI         7",
    "0925CALI        12",
  ]
  expect rows_with_undos(tab) == [1]
  tab.click(lamp_at(1))
  tab.click("Put row 1 back")
  wait_for_rest(tab)
  expect drawn(tab, 1) == "0906CALI         6"
}

test "a timetable's row that's put back out of its turn rolls back ten seconds later" {
  set_time_limit(120s)
  tab = open_board()
  post_timetable(tab, "10:00, Bath, 1\n10:01, Bath, 1\n10:02, Bath, 1")
  press_and_rest(tab, "left space")
  press_and_rest(tab, "space")
  wait(8s)
  press_and_rest(tab, "u")
  wait(9s)
  expect drawn(tab, 1) == "1001BATH         1" and not is_moving(tab)
  wait(5s)
  expect drawn(tab, 1) == "1000BATH         1"
}

test "with reduced motion, a row still rolls when it's put back" {
  set_time_limit(120s)
  tab = open_with_reduced_motion(three_names)
  press_and_rest(tab, "space")
  tab.click("Put row 1 back")

  // That's long enough for the clock to be looked at again.
  always(() => lamp_words(tab, 1).ends_with("TO GO"), () => wait(2100ms))
  wait_for_rest(tab)
  expect drawn(tab, 1) == "0900BALI         1"
}

fn all_saved(tab: BrowserTab) -> List<(Text, Text?)> {
  tab.stored_keys(:local).map(key => (key, tab.stored(:local, key)))
}

test "putting a row back changes nothing that's typed or saved, and a reload forgets the undo" {
  set_time_limit(120s)
  tab = open_board()
  post_timetable(tab, two_baths)
  unposted = "{two_baths}\n11:00, Wells"
  tab.type(timetable_field, unposted)
  (saved, address) = (all_saved(tab), tab.address())
  expect not saved.is_empty()

  press_and_rest(tab, "down left space")
  press_and_rest(tab, "u")
  expect drawn(tab, 2) == "1000BATH         1" and drawn(tab, 3) == blank
  expect tab.value(timetable_field) == unposted
  expect all_saved(tab) == saved and tab.address() == address

  press_and_rest(tab, "space")
  expect not tab.is_disabled("Put row 2 back")
  tab.reload()
  wait_for_rest(tab)
  press_keys(tab, "down")
  expect_no_undo(tab, 2)
}
