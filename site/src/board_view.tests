import test_tabs { BrowserTab, css, open_blank_tab, wait }
import ./flaps
import ./helpers { Silence, drawn, halves, open_board, remarks }
import ./lettering
import ./routes
import ./speaker { Speaker }

with test_tabs, Speaker = Silence {}

const picture = css("#board")

fn point_at(tab: BrowserTab, row: RowNumber, column: departure.Column, below: F64 = 0.0) {
  middle = layout.Layout.wide.drum(Cell { row, column }).at
  tab.point_at(picture, middle.x, middle.y + below)
}

test "a tapped letter moves on one flap, and then goes round to where it was" {
  set_time_limit(120s)
  tab = open_board()
  tab.click(css("#drum-1-4"))
  wait(550ms)
  expect tab.attribute(css("#drum-1-4 .top .ink"), "d") == lettering.top_halves[23]  // W
  expect remarks(tab) == ["ON TIME", "COASTING", "ON TIME", "ON TIME", "ON TIME"]
  wait(100ms)
  expect remarks(tab)[1] == "39 TO GO"
  wait(4s)
  expect drawn(tab, 1) == "0906VENEZIA      6"
}

test "a lifted flap shows the letter before, and drops back when it's let go" {
  set_time_limit(120s)
  tab = open_board()
  point_at(tab, 1, 4, below: 35.0)
  tab.pointer_down()
  point_at(tab, 1, 4, below: -40.0)
  wait(2s)
  expect tab.attribute(css("#drum-1-4 .loose .ink"), "d") == lettering.top_halves[21]  // U
  expect tab.attribute(css("#drum-1-4 .bottom .ink"), "d") == lettering.bottom_halves[21]
  expect remarks(tab)[1] == "HELD"

  tab.pointer_up()
  wait(1s)
  expect halves(tab, 1, 4) == "V" and remarks(tab)[1] == "ON TIME"
}

test "a sweep disturbs just its own row, which hunts its way back to a destination" {
  set_time_limit(120s)
  tab = open_board()
  point_at(tab, 2, 0)
  tab.pointer_down()
  point_at(tab, 2, 17)
  tab.pointer_up()
  wait(300ms)
  expect remarks(tab) == ["ON TIME", "ON TIME", "COASTING", "ON TIME", "ON TIME"]
  wait(6s)
  expect routes.trains.map(train => "0910{flaps.text(train.letters)}11").has(drawn(tab, 2))
}

test "a swipe down spins a drum, which is still coasting after the finger has gone" {
  set_time_limit(120s)
  tab = open_board()
  point_at(tab, 0, 4)
  tab.pointer_down()
  for below in [25.0, 50.0, 75.0] {
    wait(16ms)
    point_at(tab, 0, 4, below: below)
  }

  tab.pointer_up()
  wait(1s)
  expect remarks(tab) == ["COASTING", "ON TIME", "ON TIME", "ON TIME", "ON TIME"]
  expect tab.texts(css(".cutaway p"))[0].starts_with("It's turning at")
}

test "two fingers hold two rows, and an interruption lets go of both without a flip" {
  set_time_limit(120s)
  tab = open_board()
  for row in [0, 3] {
    middle = layout.Layout.wide.drum(Cell { row, column: 5 }).at
    tab.finger_down(picture, middle.x, middle.y, finger: row + 1)
  }

  wait(1s)
  expect remarks(tab) == ["HELD", "ON TIME", "ON TIME", "HELD", "ON TIME"]
  tab.cancel_touch()
  wait(800ms)
  expect remarks(tab).all(remark => remark == "ON TIME")
}

test "a passing mouse stirs a flap without turning it, and a right click does nothing" {
  set_time_limit(120s)
  tab = open_board()
  point_at(tab, 0, 4)
  wait(100ms)
  expect tab.count(css("#drum-0-4 .loose .plate")) == 1
  tab.right_click(picture)
  wait(100ms)
  expect remarks(tab).all(remark => remark == "ON TIME")
}

test "on a phone the page fits, and a finger finds the drum that it's on" {
  set_time_limit(120s)
  tab = open_blank_tab()
  tab.add_touch_screen()
  tab.resize(360, 740)
  tab.visit("/")
  tab.set_frame_rate(10)
  wait(4s)
  expect not tab.overflows_horizontally(css("html"))
  expect tab.bounding_box(css("#drum-0-4")).width > 24.0

  tab.tap(css("#drum-3-17"))
  expect tab.texts(css(".cutaway h2")) == ["Inside drum 18 of row 4"]
  tab.tap(css("#drum-2-9"))
  expect tab.texts(css(".cutaway h2")) == ["Inside drum 10 of row 3"]
}

test "the drums stand in reading order, and none covers another" {
  set_time_limit(120s)
  is_phone = each(false, true)
  tab = open_blank_tab()
  tab.resize(if is_phone { 360 } else { 1400 }, 900)
  tab.visit("/")
  wells = tab.bounding_boxes(css("#board .well"))
  expect wells.size == 90
  for i, well in wells { expect not wells[..i].any(other => other.overlaps(well)) }

  // On a phone, a row's time and platform are on a line above its destination.
  columns = List.filled_by(18, column => column)
  in_order = if is_phone { columns[..4] + columns[16..] + columns[4..16] } else { columns }
  expected = [0, 1, 2, 3, 4].flat_map(row => in_order.map(column => wells[row * 18 + column]))
  expect wells.sorted_by(well => (well.y.round(), well.x)) == expected
}

test "turning the device lets go of a flap" {
  set_time_limit(120s)
  tab = open_board()
  point_at(tab, 0, 4)
  tab.pointer_down()
  expect remarks(tab)[0] == "HELD"
  tab.resize(400, 800)
  wait(1s)
  expect remarks(tab)[0] == "ON TIME"
}

test "a drum that's let go outside the board is let go" {
  set_time_limit(120s)
  tab = open_board()
  point_at(tab, 0, 4)
  tab.pointer_down()
  tab.point_at(picture, 340.0, -60.0)
  wait(1s)
  expect remarks(tab)[0] == "HELD"
  tab.pointer_up()
  wait(2s)
  expect drawn(tab, 0) == "0900AMSTERDAM    1" and remarks(tab)[0] == "ON TIME"
}

test "leaving the window lets go of a drum" {
  set_time_limit(120s)
  tab = open_board()
  point_at(tab, 0, 4)
  tab.pointer_down()
  expect remarks(tab)[0] == "HELD"
  tab.hide()
  wait(5m)
  tab.show()
  wait(1s)
  expect remarks(tab)[0] != "HELD"
}

// This is all that Chromium sends when it finds that a button came up without its hearing.
test "a drum is let go even if the button's release is never reported" {
  set_time_limit(120s)
  tab = open_board()
  point_at(tab, 0, 4)
  tab.pointer_down()
  point_at(tab, 0, 4, below: 2.0)
  tab.fire_event(picture, "lostpointercapture")
  wait(1s)
  expect remarks(tab)[0] == "ON TIME"
}

type Ending = released | canceled | lost | pressed_again

test "whatever a pointer was doing, and however that ends, it leaves no hand on the board" {
  set_time_limit(120s)
  ending = each(Ending.all)
  tab = open_board()

  // It presses, lifts, winds and sweeps.
  for (column, below) in [(4, 2.0), (4, -40.0), (4, 40.0), (7, 0.0)] {
    point_at(tab, 0, 4)
    tab.pointer_down()
    point_at(tab, 0, departure.Column(column), below: below)
    match ending {
      :released => tab.pointer_up()
      :canceled => tab.fire_event(picture, "pointercancel")
      :lost => tab.fire_event(picture, "lostpointercapture")
      :pressed_again => {
        tab.fire_event(picture, "pointerdown")
        tab.pointer_up()
      }
    }

    expect not remarks(tab).has("HELD")
    for passed in [4, 9] { point_at(tab, 4, departure.Column(passed)) }
    expect remarks(tab)[4] == "ON TIME"
    if ending is :canceled | :lost { tab.pointer_up() }
  }
}

test "a finger keeps its flap as it moves, though the flap that it came down on is gone" {
  set_time_limit(120s)
  tab = open_board()
  middle = layout.Layout.wide.drum(Cell { row: 1, column: 4 }).at
  tab.press_in(picture, "down")
  tab.press("space")
  wait(300ms)
  expect tab.count(css("#drum-1-4 .loose .plate")) == 1
  tab.finger_down(picture, middle.x, middle.y + 10.0)
  wait(1s)
  expect tab.count(css("#drum-1-4 .loose .plate")) == 0
  tab.finger_move(picture, middle.x, middle.y - 60.0)
  wait(1s)
  expect tab.texts(css(".cutaway p")) == ["Its flap is lifted, but the drum won't turn back."]
  tab.finger_up()
  expect remarks(tab)[1] == "COASTING"
}

test "on a small phone that's on its side, the whole board fits the screen" {
  set_time_limit(120s)
  tab = open_blank_tab()
  tab.add_touch_screen()
  tab.resize(667, 375)
  tab.visit("/")
  expect tab.bounding_box(css(".cabinet")).height < 375.0
  expect tab.bounding_box(css("#drum-0-4")).width > 24.0
}
