import test_tabs { BrowserTab, open_blank_tab, open_tab, wait }
import ./departure { Destination }
import ./helpers {
  Silence, all_drawn, all_lamp_words, all_read_out, drawn, is_moving, lamp_at, lamp_words,
  open_board, open_with_reduced_motion, post_timetable, press_and_rest, press_keys, read_out,
  wait_for_rest,
}
import ./samples { blank, rows_of_b, three_names, timetable_b }
import ./speaker { Speaker }

with test_tabs, Speaker = Silence {}

test "a tapped time chooses the earlier of two nearest departures, for ten seconds" {
  (typed, chosen) = each(
    (timetable_b, "1001BATH         2"),
    ("10:00, Bath, 1\n10:02, Bath, 1\n10:01, Bath, 2", "1002BATH         1"),
  )
  tab = open_board()
  post_timetable(tab, typed)
  press_and_rest(tab, "left space")
  wait(9500ms)
  expect drawn(tab, 1) == chosen and not is_moving(tab)

  // Only the row that's wrong is set going.
  always(() => all_lamp_words(tab)[1..] == ["ON TIME", "ON TIME", "", ""], () => wait(1s))
  expect is_moving(tab)
  wait(4s)
  expect drawn(tab, 1) == "1000BATH         1"
}

// The top row has just come to rest on 10:01 BATH 2, in place of 10:00 BATH 1.
fn open_with_a_choice() -> BrowserTab {
  tab = open_board()
  post_timetable(tab, timetable_b)
  press_and_rest(tab, "left space")
  tab
}

fn expect_rolling_back(tab: BrowserTab) {
  expect lamp_words(tab, 1).ends_with("TO GO")
  wait_for_rest(tab)
  expect drawn(tab, 1) == "1000BATH         1"
}

test "a click on a lamp doesn't start a choice's ten seconds again" {
  set_time_limit(120s)
  tab = open_with_a_choice()
  wait(5s)
  tab.click(lamp_at(4))
  always(() => not is_moving(tab), () => wait(4s))
  expect drawn(tab, 1) == "1001BATH         2" and tab.is_visible("How row 4 chooses")
  wait(1500ms)
  expect_rolling_back(tab)
}

test "the time that a tab is hidden counts toward a choice's ten seconds" {
  tab = open_with_a_choice()
  tab.hide()
  wait(5s)
  tab.show()
  always(() => not is_moving(tab), () => wait(3s))
  expect drawn(tab, 1) == "1001BATH         2"
  wait(3s)
  expect_rolling_back(tab)
}

test "a blank row's choice stands while another row is held, and for ten seconds after" {
  set_time_limit(120s)
  tab = open_board()
  post_timetable(tab, timetable_b)
  tab.set_frame_rate(10)
  press_and_rest(tab, "down down down down space")
  expect drawn(tab, 5) == "1000BATH         1" and lamp_words(tab, 5) == "ON TIME"

  wait(5s)
  press_keys(tab, "up up up")
  tab.key_down("l")
  always(() => lamp_words(tab, 5) == "ON TIME", () => wait(1m))
  expect lamp_words(tab, 2) == "HELD"
  tab.key_up("l")
  wait(10s)
  expect drawn(tab, 5) == "1000BATH         1"
  wait(6s)
  expect all_drawn(tab) == rows_of_b
}

test "with reduced motion, the board goes back with no rolling" {
  set_time_limit(120s)
  tab = open_with_reduced_motion()
  post_timetable(tab, timetable_b)

  // It does so each time, though the page never sees it leave its rest.
  for _ in 0..2 {
    press_and_rest(tab, "down down down down space")
    wait(9s)
    expect drawn(tab, 5) == "1000BATH         1"
    always(() => not is_moving(tab), () => wait(2s))
    expect drawn(tab, 5) == blank
  }
}

test "the seconds that reduced motion skips are enough for the drums to go round and settle" {
  // Every letter's drum has to go from B round to A, which is 39 flips.
  var moving = Board(:names([Destination.named("B".repeat(12))]), 0)
  _ = moving.advance(settling_seconds)
  expect moving.is_at_rest()
  moving.post_list(:names([Destination.named("A".repeat(12))]), 0)
  _ = moving.advance(settling_seconds)
  expect moving.is_at_rest()
}

test "a choice among names isn't rolled back" {
  tab = open_board("/?to=A,B")
  press_keys(tab, "space")
  wait(30s)
  expect drawn(tab, 1) == "0900B            1"
}

const seven_departures = """
  09:01, Bath, 1
  09:03, York, 2
  09:20, Ely, 3
  09:30, Hull, 1
  09:40, Leeds, 2
  10:30, Rye, 4
  10:45, Diss, 5
  """

// The time that each row is read out with, or "Turning".
fn times(tab: BrowserTab) -> List<Text> { all_read_out(tab).map(words => copy words.cut(' ').0) }

test "a tab that's shown after an hour goes straight to what's next" {
  set_time_limit(120s)
  tab = open_board()
  post_timetable(tab, seven_departures)
  always(
    () => not read_out(tab, 1).starts_with("09:03 "),
    () => {
      tab.hide()
      wait(59m + 52s)  // 10:00:00
      tab.show()
      wait(5s)
    },
  )

  expect not is_moving(tab)
  expect all_drawn(tab) == [
    "1030RYE          4",
    "1045DISS         5",
    "0901BATH         1",
    "0903YORK         2",
    "0920ELY          3",
  ]
}

test "a tab looks at the clock as it's shown, even if it was hidden for only a moment" {
  tab = open_blank_tab()
  wait(51500ms)
  tab.visit("/")
  wait(8200ms)  // 09:00:59.7, which is 1.8 seconds before the page's next regular look
  expect not is_moving(tab)
  tab.hide()
  wait(500ms)
  tab.show()
  wait(100ms)
  expect is_moving(tab)
}

test "with reduced motion, a page that opened in a hidden tab is at rest as soon as it's shown" {
  set_time_limit(120s)
  tab = open_blank_tab()
  tab.hide()
  tab.visit(three_names)
  tab.set_reduced_motion(true)
  wait(2m)
  tab.show()
  wait(100ms)
  expect not is_moving(tab) and drawn(tab, 1) == "0906BALI         6"
}

// How the board was when its tab was hidden. A timetable's choice is waiting to be rolled back.
type Hidden = at_rest | after_a_choice | never_seen

const timetable_link = "/?timetable=9:00,Ely;9:01,Ely;9:03,Ely;9:08,Ely;9:20,Ely;9:30,Ely"

test "whatever was up, and however long it was hidden, a board sets off at once for what's next" {
  set_time_limit(120s)
  (link, hidden) = (each(three_names, timetable_link), each(Hidden.all))
  away = each(20s, 2m, 11m)
  tab = open_blank_tab()
  if hidden == :never_seen { tab.hide() }
  tab.visit(link)
  tab.set_frame_rate(10)
  wait(4s)
  if hidden == :after_a_choice { press_keys(tab, "left space") }
  wait(6s)
  expect hidden == :never_seen or not is_moving(tab)
  if (link, hidden) == (timetable_link, Hidden.after_a_choice) {
    expect read_out(tab, 1).starts_with("09:01 ")
  }

  // It's shown just after one of the page's regular looks at the clock.
  if hidden != :never_seen { tab.hide() }
  wait(away + 100ms)
  tab.show()
  fresh = open_tab(link, browser: "fresh")
  fresh.set_frame_rate(10)
  wait(1s)
  var spelled = List<List<Text>>()
  for _ in 0..16 {
    spelled.push(times(tab))
    wait(250ms)
  }

  next = times(fresh)
  expect not is_moving(fresh) and not is_moving(tab) and times(tab) == next
  for rows in spelled {
    for row, time in rows { expect time == "Turning" or time == next[row] }
  }
}
