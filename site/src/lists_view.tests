import test_tabs { BrowserTab, css, wait }
import ./helpers {
  Silence, all_drawn, drawn, drum_at, follow_copied_link, lamp_words, name_in, names, names_field,
  notes, open_board, post, post_names, post_timetable, read_out, timetable_field,
}
import ./samples { blank, rows_of_a, rows_of_b, timetable_a, timetable_b }
import ./speaker { Speaker }

with test_tabs, Speaker = Silence {}

test "a built-in list goes up on the board, and is still there after a reload" {
  tab = open_board()
  tab.click("Ferries")
  wait(4s)
  first: List<Text> = ["SANTORINI", "TOBERMORY", "ZANZIBAR", "STROMBOLI", "KEY WEST"]
  expect names(tab) == first and tab.texts(css(".names .showing")) == first
  expect tab.count(css(".names li")) == 24
  tab.reload()
  wait(4s)
  expect names(tab) == first
}

test "a typed list goes up when it's posted, and is still there after a reload" {
  tab = open_board()
  tab.click("Your own")
  tab.type(names_field, "Zürich\nSan Francisco\n東京")
  wait(1s)
  expect name_in(tab, 1) == "AMSTERDAM"
  expect notes(tab) == [
    "2 names, not on the board yet.",
    "“San Francisco” is cut to SAN FRANCISC, since a row has 12 letters.",
    "“東京” is left out, since none of it is on the flaps.",
  ]

  tab.click(post)
  wait(4s)
  expect names(tab) == ["ZURICH", "SAN FRANCISC", "ZURICH", "SAN FRANCISC", "ZURICH"]
  expect notes(tab)[0] == "The board is choosing from your 2 names."
  tab.reload()
  wait(4s)
  expect name_in(tab, 1) == "ZURICH" and tab.value(names_field) == "Zürich\nSan Francisco\n東京"
}

test "a list with no names can't be posted" {
  tab = open_board()
  tab.click("Your own")
  expect tab.is_disabled(post)
  tab.type(names_field, " \n!\n?\n#\n%\n&")
  expect tab.is_disabled(post)
  expect notes(tab)[1..] == ["!", "?", "#", "%", "&"].map(
    line => "“{line}” is left out, since none of it is on the flaps."
  )
  tab.reload()
  wait(4s)
  expect name_in(tab, 1) == "AMSTERDAM"
}

test "on the page, a tie goes to the name that was typed first" {
  order = each(("CA", "AC"), ("AC", "CA"))
  tab = open_board()
  post_names(tab, "  \nAA\n{order.0}\n{order.1}")

  // The first row is pushed on from AA to BB, which is 40 flips from both of the others.
  tab.focus(css("#board"))
  for key in ["space", "right", "space"] { tab.press(key) }
  wait(5s)
  expect tab.texts(css(".choice li")) == ["{order.0} 40 flips", "{order.1} 40 flips", "AA 78 flips"]
  expect name_in(tab, 1) == order.0
}

test "a row that's coasting while the list changes chooses from the new one" {
  tab = open_board()
  tab.click("Your own")
  tab.type(names_field, "Zzz\nBosteream")
  tab.press_in(css("#board"), "space")
  tab.click(post)
  expect lamp_words(tab, 1) == "COASTING"
  wait(5s)
  expect names(tab) == ["BOSTEREAM", "BOSTEREAM", "ZZZ", "BOSTEREAM", "ZZZ"]
}

test "a row's choice stands until the list really changes" {
  tab = open_board()
  tab.press_in(css("#board"), "space")
  wait(4s)
  tab.click("Your own")
  tab.click("Trains")
  expect tab.texts(css(".choice p")) == ["It chose AMSTERDAM, 39 flips away."]
  tab.click("Ferries")
  expect tab.texts(css(".choice p"))
    == ["It was given SANTORINI. Disturb it, and it picks its own."]
}

// Taps the top row's letters on until they spell a name.
fn steer(tab: BrowserTab, to: Str) {
  order = " ABCDEFGHIJKLMNOPQRSTUVWXYZ0123456789.-'"
  shown = drawn(tab, 1)
  tab.focus(css("#board"))
  for i, letter in to.pad_end(12).bytes {
    taps =
      (order.find(letter) else panic("no flap")) - (order.find(shown[4 + i]) else panic("no flap"))
    for _ in 0..taps.floor_mod(order.size) { tab.press("space") }
    tab.press("right")
  }

  wait(3s)
}

test "a row can choose the last name of the list that the page opens with" {
  tab = open_board()
  steer(tab, "PORTO")
  expect drawn(tab, 1) == "0900PORTO        1"
  expect tab.texts(css(".choice p")) == ["It chose PORTO, 0 flips away."]
}

test "a row can choose the last name of a list that's picked" {
  tab = open_board()
  tab.click("Ferries")
  wait(4s)
  steer(tab, "ITHACA")
  expect drawn(tab, 1) == "0900ITHACA       1"
}

test "a row can choose the last of 500 names, whether they're pasted or come by a link" {
  tab = open_board()
  tab.click("Your own")
  tab.paste(names_field, List.filled_by(499, i => "Gate {i.zero_pad(3)}\n").join("") + "Gave 000")
  tab.click(post)
  wait(4s)
  if each(false, true) {
    tab.click("Copy a link")
    follow_copied_link(tab, from: tab)
  }

  steer(tab, "GAVE 000")
  expect drawn(tab, 1) == "0900GAVE 000     1"
}

test "a disturbed row's place isn't marked, and a row isn't read out until it has arrived" {
  tab = open_board()
  tab.press_in(css("#board"), "space")
  wait(100ms)
  expect tab.texts(css(".names .showing")) == ["VENEZIA", "KOBENHAVN", "LISBOA", "ST. PANCRAS"]
  wait(1s)
  expect lamp_words(tab, 1).ends_with("TO GO")
  expect read_out(tab, 1) == "Turning"
}

test "the last of 200 notes can be scrolled into view" {
  set_time_limit(120s)
  tab = open_board()
  tab.click("Your own")
  tab.paste(names_field, List.filled_by(200, i => "Gate {i}!\n").join(""))
  expect tab.count(css(".notes .note")) == 200
  expect tab.attribute(css(".notes"), "tabindex") == "0"

  tab.scroll_by(css(".notes"), 0.0, 100_000.0)
  expect tab.bounding_box(css(".notes .note:last-child")).overlaps(tab.bounding_box(css(".notes")))
}

test "a timetable goes up when it's posted, and is still there after a reload" {
  typed = timetable_a.replace(",", each(",", "\t"))
  tab = open_board()
  post_timetable(tab, typed)
  expect all_drawn(tab) == rows_of_a
  expect notes(tab) == ["The board is choosing from your 6 departures."] and tab.is_disabled(post)
  tab.reload()
  wait(4s)
  expect all_drawn(tab) == rows_of_a and tab.value(timetable_field) == typed
}

test "a timetable goes up when its tab is picked, and a list brings back the made-up times" {
  tab = open_board()
  post_timetable(tab, timetable_b)
  tab.click("Trains")
  wait(4s)
  expect drawn(tab, 5) == "0922ST. PANCRAS  7"
  tab.reload()
  wait(4s)
  expect drawn(tab, 5) == "0922ST. PANCRAS  7"
  tab.click("Timetable")
  wait(4s)
  expect all_drawn(tab) == rows_of_b
}

test "with no good line, the board keeps what it has" {
  tab = open_board()
  post_timetable(tab, timetable_b)
  tab.type(timetable_field, "09:45 Paris 4")
  expect tab.is_disabled(post)
  tab.click("Your own")
  tab.click("Timetable")
  wait(4s)
  expect all_drawn(tab) == rows_of_b
}

test "each line of a timetable that's left out has a note with its number and the reason" {
  tab = open_board()
  lines = [
    "24:00, Bath", "9:5, Bath", "09:45 Paris 4", "10:00, 東京", "10:00, Bath, 123",
    "10:00, Bath, 1, +0", "10:00, Bath, 1, late", "10:00, Bath", "10:00, bath, , +5",
  ]
  post_timetable(tab, lines.join("\n"))
  expect all_drawn(tab) == ["1000BATH          ", blank, blank, blank, blank]
  expect lamp_words(tab, 1) == "ON TIME"
  expect notes(tab)[1..] == [
    "Line 1: “24:00, Bath” is left out, since its time isn't H:MM or HH:MM, from 0:00 to 23:59.",
    "Line 2: “9:5, Bath” is left out, since its time isn't H:MM or HH:MM, from 0:00 to 23:59.",
    "Line 3: “09:45 Paris 4” is left out, since it needs two to four parts, split by commas or tabs.",
    "Line 4: “10:00, 東京” is left out, since none of its name is on the flaps.",
    "Line 5: “10:00, Bath, 123” is left out, since its platform isn't one or two of A to Z and 0 to 9.",
    "Line 6: “10:00, Bath, 1, +0” is left out, since its remark isn't +1 to +180, or “cancelled”.",
    "Line 7: “10:00, Bath, 1, late” is left out, since its remark isn't +1 to +180, or “cancelled”.",
    "Line 9: “10:00, bath, , +5” is left out, since line 8 has its time, name and platform.",
  ]
}

test "a row that's held while the tab changes chooses from what's now on the board" {
  set_time_limit(120s)
  tab = open_board()
  before = drawn(tab, 2)
  tab.hover(drum_at(2, 5))
  tab.pointer_down()

  // The mouse is taken, so the keys work the tabs.
  tab.press_in("Trains", "end")
  tab.paste(timetable_field, timetable_b)
  tab.press_in(post, "enter")
  wait(4s)
  expect lamp_words(tab, 2) == "HELD" and drawn(tab, 1) == rows_of_b[0]
  tab.pointer_up()
  wait(5s)
  expect rows_of_b[..3].has(drawn(tab, 2))

  tab.hover(drum_at(2, 5))
  tab.pointer_down()
  tab.press_in("Timetable", "home")
  expect lamp_words(tab, 2) == "HELD"
  tab.pointer_up()
  wait(5s)
  expect routes.trains
    .map(train => before[..4] + train.name().pad_end(12) + before[16..])
    .has(drawn(tab, 2))
}
