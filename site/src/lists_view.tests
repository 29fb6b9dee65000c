import test_tabs { BrowserTab, css, open_blank_tab, open_tab, wait }
import ./helpers {
  Silence, all_drawn, all_lamp_words, drawn, drum_at, lamp_words, name_in, names, names_field,
  open_board, post, post_names, post_timetable, read_out, timetable_field,
}
import ./samples { blank, rows_of_a, rows_of_b, timetable_a, timetable_b }
import ./speaker { Speaker }

with test_tabs, Speaker = Silence {}

fn notes(tab: BrowserTab) -> List<Text> { tab.texts(css(".notes p")) }

test "a built-in list goes up on the board, and is still there after a reload" {
  tab = open_board()
  tab.click("Ferries")
  wait(4s)
  first: List<Text> = ["SANTORINI", "TOBERMORY", "ZANZIBAR", "STROMBOLI", "KEY WEST"]
  expect names(tab) == first and tab.texts(css(".names .showing")) == first
  expect tab.count(css(".names li")) == 24
  tab.reload()
  wait(4s)
  expect names(tab) == first
}

test "a typed list goes up when it's posted, and is still there after a reload" {
  tab = open_board()
  tab.click("Your own")
  tab.type(names_field, "Zürich\nSan Francisco\n東京")
  wait(1s)
  expect name_in(tab, 1) == "AMSTERDAM"
  expect notes(tab) == [
    "2 names, not on the board yet.",
    "“San Francisco” is cut to SAN FRANCISC, since a row has 12 letters.",
    "“東京” is left out, since none of it is on the flaps.",
  ]

  tab.click(post)
  wait(4s)
  expect names(tab) == ["ZURICH", "SAN FRANCISC", "ZURICH", "SAN FRANCISC", "ZURICH"]
  expect notes(tab)[0] == "The board is choosing from your 2 names."
  tab.reload()
  wait(4s)
  expect name_in(tab, 1) == "ZURICH" and tab.value(names_field) == "Zürich\nSan Francisco\n東京"
}

test "a list with no names can't be posted" {
  tab = open_board()
  tab.click("Your own")
  expect tab.is_disabled(post)
  tab.type(names_field, " \n!\n?\n#\n%\n&")
  expect tab.is_disabled(post)
  expect notes(tab)[1..] == ["!", "?", "#", "%", "&"].map(
    line => "“{line}” is left out, since none of it is on the flaps."
  )
  tab.reload()
  wait(4s)
  expect name_in(tab, 1) == "AMSTERDAM"
}

test "on the page, a tie goes to the name that was typed first" {
  order = each(("CA", "AC"), ("AC", "CA"))
  tab = open_board()
  post_names(tab, "  \nAA\n{order.0}\n{order.1}")

  // The first row is pushed on from AA to BB, which is 40 flips from both of the others.
  tab.focus(css("#board"))
  for key in ["space", "right", "space"] { tab.press(key) }
  wait(5s)
  expect tab.texts(css(".choice li")) == ["{order.0} 40 flips", "{order.1} 40 flips", "AA 78 flips"]
  expect name_in(tab, 1) == order.0
}

test "a row that's coasting while the list changes chooses from the new one" {
  tab = open_board()
  tab.click("Your own")
  tab.type(names_field, "Zzz\nBosteream")
  tab.press_in(css("#board"), "space")
  tab.click(post)
  expect lamp_words(tab, 1) == "COASTING"
  wait(5s)
  expect names(tab) == ["BOSTEREAM", "BOSTEREAM", "ZZZ", "BOSTEREAM", "ZZZ"]
}

test "what can't be read in storage is ignored" {
  tab = open_blank_tab()
  tab.store(:local, "lists", `{"route": 7`)
  tab.visit("/")
  wait(4s)
  expect name_in(tab, 1) == "AMSTERDAM"
}

test "a link shows its list, and leaves the visitor's own list saved" {
  tab = open_board()
  post_names(tab, "Grandma's\nLa Paz")
  tab.click("Copy a link")
  link = tab.copied() else ""
  expect link.ends_with("/?to=GRANDMA%27S,LA%20PAZ")

  post_names(tab, "Mine")
  tab.visit("/?{link.cut('?').1 else ""}")
  wait(4s)
  expect names(tab)[..2] == ["GRANDMA'S", "LA PAZ"]
  tab.visit("/")
  wait(4s)
  expect name_in(tab, 1) == "MINE"
}

test "a list that's picked after following a link outlasts a reload" {
  tab = open_board("/?to=Oslo,Rome")
  tab.click("Daydreams")
  tab.reload()
  wait(4s)
  expect name_in(tab, 1) == "ATLANTIS"
}

test "a link with no names in it leaves Trains up" {
  tab = open_board("/?to=,%21")
  expect name_in(tab, 1) == "AMSTERDAM" and tab.count(css(".names li")) == 32
}

test "a link's list can be picked again, and then outlasts a reload" {
  tab = open_board("/?to=Grandma%27s,La%20Paz")
  tab.click("Ferries")
  tab.click("Shared")
  tab.reload()
  wait(4s)
  expect names(tab)[..2] == ["GRANDMA'S", "LA PAZ"]
  expect tab.texts(css(".names li")) == ["GRANDMA'S", "LA PAZ"]
}

test "a link's names can be added to the visitor's own, and then both go on the board" {
  tab = open_board()
  post_names(tab, "Mine\nrome")
  tab.visit("/?to=Oslo,Rome")
  tab.click("Add to your own")
  wait(4s)
  expect tab.value(names_field) == "Mine\nrome\nOSLO\n"
    and names(tab)[..3] == ["MINE", "ROME", "OSLO"]
}

test "an edit to a link's list outlasts a reload" {
  tab = open_board("/?to=Oslo,Rome")
  tab.click("Add to your own")
  tab.type(names_field, "Bern")
  tab.reload()
  expect tab.value(names_field) == "Bern"
}

test "a row's choice stands until the list really changes" {
  tab = open_board()
  tab.press_in(css("#board"), "space")
  wait(4s)
  tab.click("Your own")
  tab.click("Trains")
  expect tab.texts(css(".choice p")) == ["It chose AMSTERDAM, 39 flips away."]
  tab.click("Ferries")
  expect tab.texts(css(".choice p"))
    == ["It was given SANTORINI. Disturb it, and it picks its own."]
}

// Taps the top row's letters on until they spell a name.
fn steer(tab: BrowserTab, to: Str) {
  order = " ABCDEFGHIJKLMNOPQRSTUVWXYZ0123456789.-'"
  shown = drawn(tab, 1)
  tab.focus(css("#board"))
  for i, letter in to.pad_end(12).bytes {
    taps =
      (order.find(letter) else panic("no flap")) - (order.find(shown[4 + i]) else panic("no flap"))
    for _ in 0..taps.floor_mod(order.size) { tab.press("space") }
    tab.press("right")
  }

  wait(3s)
}

test "a row can choose the last name of the list that the page opens with" {
  tab = open_board()
  steer(tab, "PORTO")
  expect drawn(tab, 1) == "0900PORTO        1"
  expect tab.texts(css(".choice p")) == ["It chose PORTO, 0 flips away."]
}

test "a row can choose the last name of a list that's picked" {
  tab = open_board()
  tab.click("Ferries")
  wait(4s)
  steer(tab, "ITHACA")
  expect drawn(tab, 1) == "0900ITHACA       1"
}

test "a row can choose the last of 500 names, whether they're pasted or come by a link" {
  tab = open_board()
  tab.click("Your own")
  tab.paste(names_field, List.filled_by(499, i => "Gate {i.zero_pad(3)}\n").join("") + "Gave 000")
  tab.click(post)
  wait(4s)
  if each(false, true) {
    tab.click("Copy a link")
    tab.visit("/?{(tab.copied() else "").cut('?').1 else ""}")
    wait(4s)
  }

  steer(tab, "GAVE 000")
  expect drawn(tab, 1) == "0900GAVE 000     1"
}

test "a link keeps the list's order, which settles ties" {
  tab = open_board()
  post_names(tab, "Rome\nBern\nOslo")
  tab.click("Copy a link")
  expect tab.copied()?.ends_with("?to=ROME,BERN,OSLO") == true
}

test "a disturbed row's place isn't marked, and a row isn't read out until it has arrived" {
  tab = open_board()
  tab.press_in(css("#board"), "space")
  wait(100ms)
  expect tab.texts(css(".names .showing")) == ["VENEZIA", "KOBENHAVN", "LISBOA", "ST. PANCRAS"]
  wait(1s)
  expect lamp_words(tab, 1).ends_with("TO GO")
  expect read_out(tab, 1) == "Turning"
}

test "a list that's typed in one tab isn't lost by typing in another" {
  (first, second) = (open_board(), open_board())
  first.click("Your own")
  first.type(names_field, "Oslo\nRome")
  second.click("Your own")
  second.type(names_field, "{second.value(names_field)}\nBern")
  first.reload()
  expect first.value(names_field) == "Oslo\nRome\nBern"
}

test "what's typed in another tab shows in the field, but doesn't change this tab's board" {
  (first, second) = (open_board(), open_board())
  post_names(first, "Oslo")
  post_names(second, "Rome")
  expect first.value(names_field) == "Rome" and notes(first) == ["1 name, not on the board yet."]
  expect names(first)[0] == "OSLO"
}

test "what's typed stays on the page when there's no room to save it" {
  tab = open_board()
  post_names(tab, "Mine")
  tab.set_storage_full(true)
  tab.type(names_field, "Mine\nMore")
  tab.click("Ferries")
  tab.click("Your own")
  expect tab.value(names_field) == "Mine\nMore"
}

test "typing after following a friend's link doesn't erase the visitor's own list" {
  tab = open_board()
  post_names(tab, "Mine")
  tab.visit("/?to=Oslo,Rome")
  tab.click("Your own")
  tab.type(names_field, "{tab.value(names_field)}\nBern")
  tab.visit("/")
  expect tab.value(names_field) == "Mine\nBern"
}

test "the last of 200 notes can be scrolled into view" {
  set_time_limit(120s)
  tab = open_board()
  tab.click("Your own")
  tab.paste(names_field, List.filled_by(200, i => "Gate {i}!\n").join(""))
  expect tab.count(css(".notes .note")) == 200
  expect tab.attribute(css(".notes"), "tabindex") == "0"

  tab.scroll_by(css(".notes"), 0.0, 100_000.0)
  expect tab.bounding_box(css(".notes .note:last-child")).overlaps(tab.bounding_box(css(".notes")))
}

const too_long = "Your list is too long to share, so nothing was copied."

fn long_names(count: Int) -> Text {
  List.filled_by(count, i => "Platform{i.zero_pad(4)}\n").join("")
}

test "a list of 1,000 long names isn't copied, but still goes on the board" {
  tab = open_board()
  tab.click("Your own")
  tab.paste(names_field, long_names(1000))
  tab.click("Copy a link")
  expect tab.copied() is none and tab.is_visible(too_long)
  tab.click(post)
  wait(4s)
  expect name_in(tab, 5) == "PLATFORM0004"
}

test "a link of 8,000 characters is copied, and one of 8,001 isn't" {
  tab = open_board()
  tab.click("Your own")
  tab.type(names_field, "A")
  tab.click("Copy a link")
  room = 8000 - (tab.copied() else panic("nothing was copied")).size

  // Each long name takes 13 characters with its comma, and two short ones take up the rest.
  (count, rest) = ((room - 2) / 13, (room - 2) % 13)
  tab.paste(
    names_field,
    "{"A".repeat(rest / 2)}\n{long_names(count)}B{"B".repeat(rest - rest / 2)}",
  )
  tab.click("Copy a link")
  expect tab.copied()?.size == 8000 and not tab.is_visible(too_long)
  tab.paste(names_field, "B")
  tab.click("Copy a link")
  expect tab.copied()?.size == 8000 and tab.is_visible(too_long)
}

test "a timetable goes up when it's posted, and is still there after a reload" {
  typed = timetable_a.replace(",", each(",", "\t"))
  tab = open_board()
  post_timetable(tab, typed)
  expect all_drawn(tab) == rows_of_a
  expect notes(tab) == ["The board is choosing from your 6 departures."] and tab.is_disabled(post)
  tab.reload()
  wait(4s)
  expect all_drawn(tab) == rows_of_a and tab.value(timetable_field) == typed
}

test "a timetable goes up when its tab is picked, and a list brings back the made-up times" {
  tab = open_board()
  post_timetable(tab, timetable_b)
  tab.click("Trains")
  wait(4s)
  expect drawn(tab, 5) == "0922ST. PANCRAS  7"
  tab.reload()
  wait(4s)
  expect drawn(tab, 5) == "0922ST. PANCRAS  7"
  tab.click("Timetable")
  wait(4s)
  expect all_drawn(tab) == rows_of_b
}

test "with no good line, the board keeps what it has" {
  tab = open_board()
  post_timetable(tab, timetable_b)
  tab.type(timetable_field, "09:45 Paris 4")
  expect tab.is_disabled(post)
  tab.click("Your own")
  tab.click("Timetable")
  wait(4s)
  expect all_drawn(tab) == rows_of_b
}

test "each line of a timetable that's left out has a note with its number and the reason" {
  tab = open_board()
  lines = [
    "24:00, Bath", "9:5, Bath", "09:45 Paris 4", "10:00, 東京", "10:00, Bath, 123",
    "10:00, Bath, 1, +0", "10:00, Bath, 1, late", "10:00, Bath", "10:00, bath, , +5",
  ]
  post_timetable(tab, lines.join("\n"))
  expect all_drawn(tab) == ["1000BATH          ", blank, blank, blank, blank]
  expect lamp_words(tab, 1) == "ON TIME"
  expect notes(tab)[1..] == [
    "Line 1: “24:00, Bath” is left out, since its time isn't H:MM or HH:MM, from 0:00 to 23:59.",
    "Line 2: “9:5, Bath” is left out, since its time isn't H:MM or HH:MM, from 0:00 to 23:59.",
    "Line 3: “09:45 Paris 4” is left out, since it needs two to four parts, split by commas or tabs.",
    "Line 4: “10:00, 東京” is left out, since none of its name is on the flaps.",
    "Line 5: “10:00, Bath, 123” is left out, since its platform isn't one or two of A to Z and 0 to 9.",
    "Line 6: “10:00, Bath, 1, +0” is left out, since its remark isn't +1 to +180, or “cancelled”.",
    "Line 7: “10:00, Bath, 1, late” is left out, since its remark isn't +1 to +180, or “cancelled”.",
    "Line 9: “10:00, bath, , +5” is left out, since line 8 has its time, name and platform.",
  ]
}

test "a list that the page saved before it had timetables still opens, and leaves one alone" {
  older = `{"route":"own","typed":"Oslo"}`
  tab = open_blank_tab()
  tab.store(:local, "lists", older)
  tab.visit("/")
  wait(4s)
  expect drawn(tab, 1) == "0900OSLO         1"
  post_timetable(tab, timetable_b)
  tab.store(:local, "lists", older.replace("Oslo", "Rome"))
  tab.reload()
  expect tab.value(timetable_field) == timetable_b
}

test "a row that's held while the tab changes chooses from what's now on the board" {
  set_time_limit(120s)
  tab = open_board()
  before = drawn(tab, 2)
  tab.hover(drum_at(2, 5))
  tab.pointer_down()

  // The mouse is taken, so the keys work the tabs.
  tab.press_in("Trains", "end")
  tab.paste(timetable_field, timetable_b)
  tab.press_in(post, "enter")
  wait(4s)
  expect lamp_words(tab, 2) == "HELD" and drawn(tab, 1) == rows_of_b[0]
  tab.pointer_up()
  wait(5s)
  expect rows_of_b[..3].has(drawn(tab, 2))

  tab.hover(drum_at(2, 5))
  tab.pointer_down()
  tab.press_in("Timetable", "home")
  expect lamp_words(tab, 2) == "HELD"
  tab.pointer_up()
  wait(5s)
  expect routes.trains
    .map(train => before[..4] + train.name().pad_end(12) + before[16..])
    .has(drawn(tab, 2))
}

test "a timetable's link opens under Shared, and a button adds what the visitor's own lacks" {
  set_time_limit(120s)
  sender = open_board()
  post_timetable(sender, timetable_a)
  sender.click("Copy a link")

  tab = open_tab("/", browser: "friend")
  tab.set_frame_rate(10)
  post_names(tab, "Oslo")
  post_timetable(tab, timetable_b)
  tab.visit("/?{(sender.copied() else "").cut('?').1 else ""}")
  wait(4s)
  expect all_drawn(tab) == rows_of_a
  expect all_lamp_words(tab) == ["BOARDING", "EXP 09:15", "ON TIME", "CANCELLED", "ON TIME"]
  expect tab.texts(css(".names li:not(.showing)")) == ["23:50, LISBOA, 7, +20"]

  tab.click("Your own")
  expect tab.value(names_field) == "Oslo"
  tab.click("Timetable")
  expect tab.value(timetable_field) == timetable_b

  tab.click("Shared")
  tab.reload()
  tab.click("Add to your timetable")
  expect notes(tab) == ["The board is choosing from your 9 departures."]
  tab.reload()
  expect tab.value(timetable_field) == """
    {timetable_b}
    09:45, PARIS NORD, 4
    09:03, ZURICH HB, 11
    08:50, OSLO, 2B, +25
    09:30, WIEN, , cancelled
    23:50, LISBOA, 7, +20
    09:15, ROMA, 1

    """

  tab.visit("/?to=Paris,Rome")
  wait(4s)
  expect all_drawn(tab)[..2] == ["0900PARIS        1", "0906ROME         6"]
}

test "adding a link notes each remark that differs, and leaves the visitor's lines as they were" {
  mine = "10:00, Bath, 1\n10:30, Rye, 4, +5\n11:00, Ely, 2"
  tab = open_board()
  post_timetable(tab, mine)
  tab.visit("/?timetable=10:00,BATH,1,cancelled;10:30,RYE,4;11:00,ELY,2;11:30,YORK,3")
  tab.click("Add to your timetable")
  wait(4s)
  expect tab.value(timetable_field) == "{mine}\n11:30, YORK, 3\n"
  expect all_lamp_words(tab) == ["ON TIME", "EXP 10:35", "ON TIME", "ON TIME", ""]
  expect notes(tab)[1..] == [
    "The link has 10:00 BATH 1 as cancelled. Your line stays as you typed it.",
    "The link has 10:30 RYE 4 as on time. Your line stays as you typed it.",
  ]

  tab.type(timetable_field, tab.value(timetable_field).replace("Bath, 1", "Bath, 1, cancelled"))
  expect notes(tab) == ["4 departures, not on the board yet."]
}

const nothing_shown = "Nothing in the link could be shown."

test "a link's departures that are left out have notes, and a plus has to be escaped" {
  tab = open_board("/?timetable=09:45,Paris,4,+10;10:00,Bath;10:30,Rye,4,cance")
  expect all_drawn(tab) == ["1000BATH          ", blank, blank, blank, blank]
  expect notes(tab) == [
    "Line 1: “09:45,Paris,4, 10” is left out, since its remark isn't +1 to +180, or “cancelled”.",
    "Line 3: “10:30,Rye,4,cance” is left out, since its remark isn't +1 to +180, or “cancelled”.",
  ]

  tab.visit("/?timetable=09:45,Paris,4,%2B10;10:00,Bath")
  wait(4s)
  expect all_drawn(tab)[..3] == ["0945PARIS        4", "1000BATH          ", blank]
  expect lamp_words(tab, 1) == "EXP 09:55"
    and notes(tab) == []
    and not tab.is_visible(nothing_shown)
}

test "a link's name that's cut has a note, and so does a link with no good line" {
  tab = open_board("/?to=Oslo,Llanfairpwllgwyngyll")
  expect names(tab)[..2] == ["OSLO", "LLANFAIRPWLL"]
  expect notes(tab)
    == ["“Llanfairpwllgwyngyll” is cut to LLANFAIRPWLL, since a row has 12 letters."]

  tab.visit("/?timetable=9.45,Paris")
  wait(30s)
  expect name_in(tab, 1) == "AMSTERDAM" and tab.is_visible(nothing_shown)
}

test "a timetable's link is escaped, and one with no good line leaves Trains up" {
  tab = open_board("/?timetable=24:00,Bath;;")
  expect name_in(tab, 1) == "AMSTERDAM" and tab.count(css("[role=tab]")) == 5
  post_timetable(tab, "9:45, King's X, , +5\nnonsense\n0:00, A")
  tab.click("Copy a link")
  expect tab.copied()?.ends_with("/?timetable=09:45,KING%27S%20X,,%2B5;00:00,A") == true
}

test "a timetable that's too long to share isn't copied, but still goes on the board" {
  tab = open_board()
  post_timetable(tab, List.filled_by(1440, time => "{departure.clock(time)}, Bath\n").join(""))
  tab.click("Copy a link")
  expect tab.copied() is none and tab.is_visible(too_long.replace("list", "timetable"))
  expect drawn(tab, 5) == "0904BATH          "
}
