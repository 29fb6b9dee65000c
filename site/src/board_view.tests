import test_tabs { BrowserTab, css, wait }
import ./flaps
import ./helpers {
  Silence, all_drawn, all_lamp_words, all_read_out, drawn, drum_at, every_row, halves, is_moving,
  lamp_at, lamp_words, open_board, open_phone, post_timetable, press_keys, read_out, row_part,
  tap_and_rest, wait_for_rest,
}
import ./lettering
import ./routes
import ./samples { rows_of_a, timetable_a, timetable_b }
import ./speaker { Speaker }

with test_tabs, Speaker = Silence {}

const picture = css("#board")

fn middle_of(row: Int, drum: Int) -> Point {
  layout.Layout.wide.drum(Cell { row: row - 1, column: drum - 1 }).at
}

fn point_at(tab: BrowserTab, row: Int, drum: Int, below: F64 = 0.0) {
  middle = middle_of(row, drum)
  tab.point_at(picture, middle.x, middle.y + below)
}

test "a tapped letter moves on one flap, and then goes round to where it was" {
  set_time_limit(120s)
  tab = open_board()
  tab.click(drum_at(2, 5))
  wait(550ms)
  expect tab.attribute(drum_at(2, 5, inside: ".top .ink"), "d") == lettering.top_halves[23]  // W
  expect all_lamp_words(tab) == ["ON TIME", "COASTING", "ON TIME", "ON TIME", "ON TIME"]
  wait(100ms)
  expect lamp_words(tab, 2) == "39 TO GO"
  wait(4s)
  expect drawn(tab, 2) == "0906VENEZIA      6"
}

test "a lifted flap shows the letter before, and drops back when it's let go" {
  set_time_limit(120s)
  tab = open_board()
  point_at(tab, 2, 5, below: 35.0)
  tab.pointer_down()
  point_at(tab, 2, 5, below: -40.0)
  wait(2s)
  expect tab.attribute(drum_at(2, 5, inside: ".loose .ink"), "d") == lettering.top_halves[21]  // U
  expect tab.attribute(drum_at(2, 5, inside: ".bottom .ink"), "d") == lettering.bottom_halves[21]
  expect lamp_words(tab, 2) == "HELD"

  tab.pointer_up()
  wait(1s)
  expect halves(tab, 2, 5) == "V" and lamp_words(tab, 2) == "ON TIME"
}

test "a sweep disturbs just its own row, which hunts its way back to a destination" {
  set_time_limit(120s)
  tab = open_board()
  point_at(tab, 3, 1)
  tab.pointer_down()
  point_at(tab, 3, 18)
  tab.pointer_up()
  wait(300ms)
  expect all_lamp_words(tab) == ["ON TIME", "ON TIME", "COASTING", "ON TIME", "ON TIME"]
  wait(6s)
  expect routes.trains.map(train => "0910{flaps.text(train.letters)}11").has(drawn(tab, 3))
}

test "a swipe down spins a drum, which is still coasting after the finger has gone" {
  set_time_limit(120s)
  tab = open_board()
  point_at(tab, 1, 5)
  tab.pointer_down()
  for below in [25.0, 50.0, 75.0] {
    wait(16ms)
    point_at(tab, 1, 5, below: below)
  }

  tab.pointer_up()
  wait(1s)
  expect all_lamp_words(tab) == ["COASTING", "ON TIME", "ON TIME", "ON TIME", "ON TIME"]
  expect tab.texts(css(".cutaway p"))[0].starts_with("It's turning at")
}

test "two fingers hold two rows, and an interruption lets go of both without a flip" {
  set_time_limit(120s)
  tab = open_board()
  for row in [1, 4] {
    middle = middle_of(row, 6)
    tab.finger_down(picture, middle.x, middle.y, finger: row)
  }

  wait(1s)
  expect all_lamp_words(tab) == ["HELD", "ON TIME", "ON TIME", "HELD", "ON TIME"]
  tab.cancel_touch()
  wait(800ms)
  expect all_lamp_words(tab).all(words => words == "ON TIME")
}

test "a passing mouse stirs a flap without turning it, and a right click does nothing" {
  set_time_limit(120s)
  tab = open_board()
  point_at(tab, 1, 5)
  wait(100ms)
  expect tab.count(drum_at(1, 5, inside: ".loose .plate")) == 1
  tab.right_click(picture)
  wait(100ms)
  expect all_lamp_words(tab).all(words => words == "ON TIME")
}

test "turning the device lets go of a flap" {
  set_time_limit(120s)
  tab = open_board()
  point_at(tab, 1, 5)
  tab.pointer_down()
  expect lamp_words(tab, 1) == "HELD"
  tab.resize(400, 800)
  wait(1s)
  expect lamp_words(tab, 1) == "ON TIME"
}

test "a drum that's let go outside the board is let go" {
  set_time_limit(120s)
  tab = open_board()
  point_at(tab, 1, 5)
  tab.pointer_down()
  tab.point_at(picture, 340.0, -60.0)
  wait(1s)
  expect lamp_words(tab, 1) == "HELD"
  tab.pointer_up()
  wait(2s)
  expect drawn(tab, 1) == "0900AMSTERDAM    1" and lamp_words(tab, 1) == "ON TIME"
}

test "leaving the window lets go of a drum" {
  set_time_limit(120s)
  tab = open_board()
  point_at(tab, 1, 5)
  tab.pointer_down()
  expect lamp_words(tab, 1) == "HELD"
  tab.hide()
  wait(5m)
  tab.show()
  wait(1s)
  expect lamp_words(tab, 1) != "HELD"
}

// This is all that Chromium sends when it finds that a button came up without its hearing.
test "a drum is let go even if the button's release is never reported" {
  set_time_limit(120s)
  tab = open_board()
  point_at(tab, 1, 5)
  tab.pointer_down()
  point_at(tab, 1, 5, below: 2.0)
  tab.fire_event(picture, "lostpointercapture")
  wait(1s)
  expect lamp_words(tab, 1) == "ON TIME"
}

type Ending = released | canceled | lost | pressed_again

test "whatever a pointer was doing, and however that ends, it leaves no hand on the board" {
  set_time_limit(120s)
  ending = each(Ending.all)
  tab = open_board()

  // It presses, lifts, winds and sweeps.
  for (drum, below) in [(5, 2.0), (5, -40.0), (5, 40.0), (8, 0.0)] {
    point_at(tab, 1, 5)
    tab.pointer_down()
    point_at(tab, 1, drum, below: below)
    match ending {
      :released => tab.pointer_up()
      :canceled => tab.fire_event(picture, "pointercancel")
      :lost => tab.fire_event(picture, "lostpointercapture")
      :pressed_again => {
        tab.fire_event(picture, "pointerdown")
        tab.pointer_up()
      }
    }

    expect not all_lamp_words(tab).has("HELD")
    for passed in [5, 10] { point_at(tab, 5, passed) }
    expect lamp_words(tab, 5) == "ON TIME"
    if ending is :canceled | :lost { tab.pointer_up() }
  }
}

test "a finger keeps its flap as it moves, though the flap that it came down on is gone" {
  set_time_limit(120s)
  tab = open_board()
  middle = middle_of(2, 5)
  tab.press_in(picture, "down")
  tab.press("space")
  wait(300ms)
  expect tab.count(drum_at(2, 5, inside: ".loose .plate")) == 1
  tab.finger_down(picture, middle.x, middle.y + 10.0)
  wait(1s)
  expect tab.count(drum_at(2, 5, inside: ".loose .plate")) == 0
  tab.finger_move(picture, middle.x, middle.y - 60.0)
  wait(1s)
  expect tab.texts(css(".cutaway p")) == ["Its flap is lifted, but the drum won't turn back."]
  tab.finger_up()
  expect lamp_words(tab, 2) == "COASTING"
}

test "on a phone, the page tells of the lamps, and a finger can be well off one" {
  set_time_limit(120s)
  tab = open_phone(390, 844)
  expect tab.texts(css(".hint")) == ["Tap a lamp to pick its row without disturbing it."]
  expect tab.bounding_box(css(".hint")).y < 800.0

  // These are the corners of a space of 200 by 40 pixels.
  unit = layout.Layout.narrow.width / tab.bounding_box(picture).width
  for (row, x, y) in [(2, 0.0, 0.0), (3, 200.0, 0.0), (4, 0.0, 40.0), (5, 200.0, 40.0)] {
    middle = layout.Layout.narrow.lamp(RowNumber(row - 1)).at
    tab.finger_down(picture, middle.x + (x - 18.0) * unit, middle.y + (y - 24.0) * unit)
    tab.finger_up()
    expect tab.is_visible("How row {row} chooses") and not is_moving(tab)
  }
}

test "a click on a lamp keeps the drum's number, and the keys then work that row" {
  set_time_limit(120s)
  tab = open_board()
  tap_and_rest(tab, 1, 10)
  tab.click(lamp_at(3))
  expect tab.is_visible("How row 3 chooses") and tab.is_visible("Inside drum 10 of row 3")
  press_keys(tab, "space")
  expect all_lamp_words(tab) == ["ON TIME", "ON TIME", "COASTING", "ON TIME", "ON TIME"]
}

fn lamp_classes(tab: BrowserTab) -> List<Text> {
  every_row.filter_map(row => tab.attribute(row_part(row, ".lamp"), "class")?.replace("lamp ", ""))
}

test "a timetable's lamps each have their words and their color, and are read out" {
  tab = open_board()
  post_timetable(tab, timetable_a)
  expect all_lamp_words(tab) == ["BOARDING", "EXP 09:15", "ON TIME", "CANCELLED", "ON TIME"]
  expect lamp_classes(tab) == ["boarding", "expected", "on-time", "cancelled", "on-time"]
  expect all_read_out(tab) == [
    "09:03 to ZURICH HB, platform 11, boarding",
    "08:50 to OSLO, platform 2B, expected 09:15",
    "09:15 to ROMA, platform 1, on time",
    "09:30 to WIEN, cancelled",
    "09:45 to PARIS NORD, platform 4, on time",
  ]
}

test "a made-up train's lamp is ON TIME as it leaves, and it's read out with no status" {
  tab = open_board("/?timetable=9:05,Bath,1")
  expect all_read_out(tab)
    == ["09:05 to BATH, platform 1, boarding", "Blank", "Blank", "Blank", "Blank"]
  tab.click("Trains")
  wait_for_rest(tab)
  expect all_lamp_words(tab) == ["ON TIME", "ON TIME", "ON TIME", "ON TIME", "ON TIME"]
  expect read_out(tab, 1) == "09:00 to AMSTERDAM, platform 1"
}

test "spare rows have dark lamps, and a remark that's added changes just the lamp" {
  tab = open_board()
  post_timetable(tab, timetable_b)
  expect lamp_classes(tab) == ["on-time", "on-time", "on-time", "unlit", "unlit"]
  expect all_read_out(tab)[3..] == ["Blank", "Blank"]
  post_timetable(tab, "{timetable_b}, cancelled")
  expect all_lamp_words(tab) == ["ON TIME", "ON TIME", "CANCELLED", "", ""]
}

test "a timetable that's left up follows the clock, past midnight" {
  set_time_limit(120s)
  tab = open_board()
  post_timetable(tab, timetable_a)
  tab.set_frame_rate(10)
  lisboa = "2350LISBOA       7"

  wait(3m + 42s)  // 09:03:50
  expect all_drawn(tab) == rows_of_a
  wait(25s)  // 09:04:15
  expect all_drawn(tab)[..4] == rows_of_a[1..] and drawn(tab, 5) == lisboa
  expect lamp_words(tab, 5) == "EXP 00:10"
  wait(5m + 35s)  // 09:09:50
  expect all_lamp_words(tab)[..2] == ["EXP 09:15", "ON TIME"]
  wait(25s)  // 09:10:15
  expect all_lamp_words(tab)[..2] == ["BOARDING", "BOARDING"]
  wait(14h + 54m)  // 00:04:15
  expect drawn(tab, 1) == lisboa and all_drawn(tab)[1..] == rows_of_a[..4]
  expect all_lamp_words(tab) == ["EXP 00:10", "ON TIME", "EXP 09:15", "ON TIME", "CANCELLED"]
}

test "a held flap keeps a departure on the board, but the lamps go on" {
  set_time_limit(120s)
  tab = open_board()
  post_timetable(tab, "9:00, Oslo\n9:06, Roma")
  tab.focus(picture)
  tab.key_down("l")
  tab.set_frame_rate(2)
  wait(1m)
  expect all_lamp_words(tab)[..2] == ["HELD", "BOARDING"] and drawn(tab, 2).starts_with("0906ROMA")
  tab.set_frame_rate(10)
  tab.key_up("l")
  wait(7s)
  expect drawn(tab, 1).starts_with("0906ROMA")
    and all_lamp_words(tab)[..2] == ["BOARDING", "ON TIME"]
}
