// How the page fits screens of each size. These need layout, and so run in Chromium.
import test_tabs { css, open_blank_tab }
import ./helpers { Silence, drum_at, open_board, open_phone, post_timetable, press_keys }
import ./samples { timetable_a }
import ./speaker { Speaker }

with test_tabs, Speaker = Silence {}

test "the drums stand in reading order, and none covers another" {
  set_time_limit(120s)
  is_phone = each(false, true)
  tab = open_blank_tab()
  tab.resize(if is_phone { 360 } else { 1400 }, 900)
  tab.visit("/")
  wells = tab.bounding_boxes(css("#board .well"))
  expect wells.size == 90
  for i, well in wells { expect not wells[..i].any(other => other.overlaps(well)) }

  // On a phone, a row's time and platform are on a line above its destination.
  columns = List.filled_by(18, column => column)
  in_order = if is_phone { columns[..4] + columns[16..] + columns[4..16] } else { columns }
  expected = [0, 1, 2, 3, 4].flat_map(row => in_order.map(column => wells[row * 18 + column]))
  expect wells.sorted_by(well => (well.y.round(), well.x)) == expected
}

test "on a phone the page fits, and a finger finds the drum that it's on" {
  set_time_limit(120s)
  tab = open_phone(360, 740)
  expect not tab.overflows_horizontally(css("html"))
  expect tab.bounding_box(drum_at(1, 5)).width > 24.0

  tab.tap(drum_at(4, 18))
  expect tab.texts(css(".cutaway h2")) == ["Inside drum 18 of row 4"]
  tab.tap(drum_at(3, 10))
  expect tab.texts(css(".cutaway h2")) == ["Inside drum 10 of row 3"]
}

test "on a small phone that's on its side, the whole board fits the screen" {
  set_time_limit(120s)
  tab = open_phone(667, 375)
  expect tab.bounding_box(css(".cabinet")).height < 375.0
  expect tab.bounding_box(drum_at(1, 5)).width > 24.0
}

test "every lamp's words fit on a phone, whichever way it's held" {
  set_time_limit(120s)
  (width, height) = each((320, 640), (667, 375))
  tab = open_board()
  tab.resize(width, height)
  post_timetable(tab, timetable_a)
  expect not tab.overflows_horizontally(css("html"))

  frame = tab.bounding_box(css("#board"))
  others = tab.bounding_boxes(css("#board .well, #board .heading"))
  lamps = tab.bounding_boxes(css(".lamp text"))
  expect lamps.size == 5
  for words in lamps {
    expect words.x + words.width < frame.x + frame.width
    expect not others.any(other => other.overlaps(words))
  }
}

test "a long departure and its bar fit a small phone's panel" {
  set_time_limit(120s)
  tab = open_board()
  tab.resize(320, 640)
  post_timetable(tab, "10:00, Wolverhampton, 10")
  (room, flips) = (tab.bounding_box(css(".choice h2")), tab.bounding_box(css(".choice .flips")))
  expect flips.x + flips.width <= room.x + room.width
  expect tab.bounding_box(css(".choice .track")).width > 100.0
}

// Each screen is just tall enough for the page down to the board's foot, as it was with two
// buttons.
test "the button is beside the others, and pushes the board off no screen" {
  set_time_limit(120s)
  (is_touch, screens) = each(
    (true, [(280, 526), (320, 573), (390, 611), (440, 672), (1040, 480), (1200, 539)]),
    (false, [(320, 552), (390, 592), (667, 382), (910, 430), (1050, 481), (1280, 566)]),
  )
  tab = open_blank_tab()
  if is_touch { tab.add_touch_screen() }
  tab.visit("/")
  for (width, height) in screens {
    tab.resize(width, height)
    (cabinet, button) = (tab.bounding_box(css(".cabinet")), tab.bounding_box("Put row 1 back"))
    expect cabinet.y + cabinet.height <= F64(height)
    expect not tab.overflows_horizontally(css("html"))
    for other in ["Riffle them all", "Sound"] {
      expect tab.bounding_box(other).y == button.y and not tab.bounding_box(other).overlaps(button)
    }
  }
}

test "however many lines the keys take, they don't cover the last row's drums" {
  set_time_limit(120s)
  tab = open_board()
  press_keys(tab, "down")
  for (width, height) in [(320, 640), (760, 500), (1280, 720)] {
    tab.resize(width, height)
    drum = tab.bounding_box(drum_at(5, 10, inside: ".well"))
    expect tab.bounding_box(css("#keys")).y >= drum.y + drum.height
  }

  // They hang where the line about the lamps is, so it gives way to them.
  expect not tab.is_visible(css(".hint"))
  tab.focus("Riffle them all")
  expect tab.is_visible(css(".hint"))
}
