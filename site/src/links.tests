// Links, on the page: copying one, opening one, and adding what it brought.
import json
import random
import test_tabs { css, open_tab, wait }
import ./helpers {
  Silence, all_drawn, all_lamp_words, drawn, follow_copied_link, lamp_words, name_in, names,
  names_field, notes, open_board, open_window, post, post_names, post_timetable, timetable_field,
  wait_for_rest,
}
import ./samples { blank, rows_of_a, timetable_a, timetable_b }
import ./speaker { Speaker }

with test_tabs, Speaker = Silence {}

// Copying a link.

test "a link shows its list, and leaves the visitor's own list saved" {
  tab = open_board()
  post_names(tab, "Grandma's\nLa Paz")
  tab.click("Copy a link")
  expect tab.copied()?.ends_with("/?to=GRANDMA%27S,LA%20PAZ") == true

  post_names(tab, "Mine")
  follow_copied_link(tab, from: tab)
  expect names(tab)[..2] == ["GRANDMA'S", "LA PAZ"]
  tab.visit("/")
  wait(4s)
  expect name_in(tab, 1) == "MINE"
}

test "a link keeps the list's order, which settles ties" {
  tab = open_board()
  post_names(tab, "Rome\nBern\nOslo")
  tab.click("Copy a link")
  expect tab.copied()?.ends_with("?to=ROME,BERN,OSLO") == true
}

test "a link has the names as they're on the board, so a typed comma doesn't split one" {
  tab = open_board()
  post_names(tab, "Paris, Rome, Oslo\nSan Francisco\nSan Francisca")
  expect notes(tab) == [
    "The board is choosing from your 2 names.",
    "“Paris, Rome, Oslo” is cut to PARIS ROME O, since a row has 12 letters.",
    "“San Francisco” is cut to SAN FRANCISC, since a row has 12 letters.",
    "“San Francisca” is cut to SAN FRANCISC, since a row has 12 letters.",
  ]
  tab.click("Copy a link")
  expect tab.copied()?.ends_with("?to=PARIS%20ROME%20O,SAN%20FRANCISC") == true
}

test "a timetable's link is escaped, and one with no good line leaves Trains up" {
  tab = open_board("/?timetable=24:00,Bath;;")
  expect name_in(tab, 1) == "AMSTERDAM" and tab.count(css("[role=tab]")) == 5
  post_timetable(tab, "9:45, King's X, , +5\nnonsense\n0:00, A")
  tab.click("Copy a link")
  expect tab.copied()?.ends_with("/?timetable=09:45,KING%27S%20X,,%2B5;00:00,A") == true
}

test "each kind of link escapes the flaps' three marks in its own way" {
  tab = open_board()
  post_names(tab, "St. Ann's-by")
  tab.click("Copy a link")
  expect tab.copied()?.ends_with("/?to=ST.%20ANN%27S-BY") == true
  post_timetable(tab, "9:00, St. Ann's-by")
  tab.click("Copy a link")
  expect tab.copied()?.ends_with("/?timetable=09:00,ST%2E%20ANN%27S-BY") == true
}

const too_long = "Your list is too long to share, so nothing was copied."

fn long_names(count: Int) -> Text {
  List.filled_by(count, i => "Platform{i.zero_pad(4)}\n").join("")
}

test "a list of 1,000 long names isn't copied, but still goes on the board" {
  tab = open_board()
  tab.click("Your own")
  tab.paste(names_field, long_names(1000))
  tab.click("Copy a link")
  expect tab.copied() is none and tab.is_visible(too_long)
  tab.click(post)
  wait(4s)
  expect name_in(tab, 5) == "PLATFORM0004"
}

test "a link of 8,000 characters is copied, and one of 8,001 isn't" {
  tab = open_board()
  tab.click("Your own")
  tab.type(names_field, "A")
  tab.click("Copy a link")
  room = 8000 - (tab.copied() else panic("nothing was copied")).size

  // Each long name takes 13 characters with its comma, and two short ones take up the rest.
  (count, rest) = ((room - 2) / 13, (room - 2) % 13)
  tab.paste(
    names_field,
    "{"A".repeat(rest / 2)}\n{long_names(count)}B{"B".repeat(rest - rest / 2)}",
  )
  tab.click("Copy a link")
  expect tab.copied()?.size == 8000 and not tab.is_visible(too_long)
  tab.paste(names_field, "B")
  tab.click("Copy a link")
  expect tab.copied()?.size == 8000 and tab.is_visible(too_long)
}

test "a timetable that's too long to share isn't copied, but still goes on the board" {
  tab = open_board()
  post_timetable(tab, List.filled_by(1440, time => "{departure.clock(time)}, Bath\n").join(""))
  tab.click("Copy a link")
  expect tab.copied() is none and tab.is_visible(too_long.replace("list", "timetable"))
  expect drawn(tab, 5) == "0904BATH          "
}

// Opening a link.

test "a link's list can be picked again, and then outlasts a reload" {
  tab = open_board("/?to=Grandma%27s,La%20Paz")
  tab.click("Ferries")
  tab.click("Shared")
  tab.reload()
  wait(4s)
  expect names(tab)[..2] == ["GRANDMA'S", "LA PAZ"]
  expect tab.texts(css(".names li")) == ["GRANDMA'S", "LA PAZ"]
}

test "the address has a link's lines just while Shared is picked" {
  link = "/?to=St.%20Ann%27s,a;b&timetable=9:00,Ely;9.05,Rye-x,,%2B5"
  tab = open_tab("{link}&from=mail")
  tab.click("Trains")
  expect not tab.address().contains("=")
  tab.click("Shared")
  expect tab.address() == link
}

test "picking a tab drops even an empty link, but leaves an address that has no link" {
  (query, is_kept) = each(("to=", false), ("timetable=", false), ("from=mail", true))
  tab = open_tab("/?{query}")
  tab.click("Ferries")
  expect tab.address().contains(query) == is_kept
}

test "a list that's picked after following a link outlasts a reload" {
  tab = open_board("/?to=Oslo,Rome")
  tab.click("Daydreams")
  tab.reload()
  wait(4s)
  expect name_in(tab, 1) == "ATLANTIS"
}

test "typing after following a friend's link doesn't erase the visitor's own list" {
  tab = open_board()
  post_names(tab, "Mine")
  tab.visit("/?to=Oslo,Rome")
  tab.click("Your own")
  tab.type(names_field, "{tab.value(names_field)}\nBern")
  tab.visit("/")
  expect tab.value(names_field) == "Mine\nBern"
}

test "a link with no names in it leaves Trains up" {
  tab = open_board("/?to=,%21")
  expect name_in(tab, 1) == "AMSTERDAM" and tab.count(css(".names li")) == 32
}

const nothing_shown = "Nothing in the link could be shown."

test "a link with no good line opens the tab that was saved, and says so" {
  tab = open_board()
  tab.click("Ferries")
  tab.visit("/?timetable=9.45,Paris")
  wait_for_rest(tab)
  expect drawn(tab, 1) == "0900SANTORINI    1"
  expect not tab.is_visible("Shared") and tab.is_visible(nothing_shown)
}

test "a link's departures that are left out have notes, and a plus has to be escaped" {
  tab = open_board("/?timetable=09:45,Paris,4,+10;10:00,Bath;10:30,Rye,4,cance")
  expect all_drawn(tab) == ["1000BATH          ", blank, blank, blank, blank]
  expect notes(tab) == [
    "Line 1: “09:45,Paris,4, 10” is left out, since its remark isn't +1 to +180, or “cancelled”.",
    "Line 3: “10:30,Rye,4,cance” is left out, since its remark isn't +1 to +180, or “cancelled”.",
  ]

  tab.visit("/?timetable=09:45,Paris,4,%2B10;10:00,Bath")
  wait(4s)
  expect all_drawn(tab)[..3] == ["0945PARIS        4", "1000BATH          ", blank]
  expect lamp_words(tab, 1) == "EXP 09:55"
    and notes(tab) == []
    and not tab.is_visible(nothing_shown)
}

test "a link's name that's cut has a note, and so does a link with no good line" {
  tab = open_board("/?to=Oslo,Llanfairpwllgwyngyll")
  expect names(tab)[..2] == ["OSLO", "LLANFAIRPWLL"]
  expect notes(tab)
    == ["“Llanfairpwllgwyngyll” is cut to LLANFAIRPWLL, since a row has 12 letters."]

  tab.visit("/?timetable=9.45,Paris")
  wait(30s)
  expect name_in(tab, 1) == "AMSTERDAM" and tab.is_visible(nothing_shown)
}

// The name of a kind of link, what goes between its lines, and where they'd be typed. These aren't
// taken from the code, since links that have been shared depend on them.
table Form  | query: Str  | between: Str | label: Str  | field: Str {
  names     | "to"        | ","          | "Your own"  | names_field
  timetable | "timetable" | ";"          | "Timetable" | timetable_field
}

fn lines_for(form: Form) -> List<Text> {
  match form {
    :names => ["Oslo", "oslo", "", " ", "東京", "!", `A\B & C#`, "Llanfairpwllgwyngyll", "1+1=2%"]
    :timetable => [
      "9:00,Oslo", "9:00,oslo,,cancelled", "", " ", "9.45,Paris", "9:45,Paris,4, 10", "9:4",
      "9:45,Paris,4,+10", `9:50,A\B & C#`,
    ]
  }
}

test "a link gets the notes that its lines would if typed, even when it's picked again and reloaded" {
  set_time_limit(120s)
  form = each(Form.all)
  var dice = random.new(each(1, 2))
  typist = open_window()
  typist.click(form.label)
  for round in 0..8 {
    choices = lines_for(form)
    lines = List.filled_by(1 + round % 4, _ => choices[dice.below(choices.size)])
    typist.type(form.field, "")
    typist.paste(form.field, lines.join("\n"))
    notes = typist.texts(css(".notes .note"))
    has_good_line = not typist.is_disabled("Copy a link")

    query = lines.map(line => line.percent_encode()).join(form.between)
    tab = open_tab("/?{form.query}={query}", browser: "friend")
    expect tab.is_visible("Shared") == has_good_line
    expect tab.is_visible(nothing_shown)
      == (not has_good_line and not lines.all(line => line.is_blank()))
    if has_good_line {
      shown = tab.texts(css(".names li"))
      expect tab.texts(css(".notes .note")) == notes
      for label in ["Trains", "Shared"] { tab.click(label) }
      tab.reload()
      expect tab.texts(css(".notes .note")) == notes and tab.texts(css(".names li")) == shown
    }

    tab.close()
  }
}

test "a link of both kinds has a note on the one that isn't shown" {
  (query, shown, note) = each(
    (
      "to=Oslo&timetable=9:00,Ely",
      "OSLO",
      "The link's timetable is left out, since it has names too.",
    ),
    ("to=!&timetable=9:00,Ely", "09:00, ELY", "“!” is left out, since none of it is on the flaps."),
  )
  tab = open_tab("/?{query}")
  for label in ["Trains", "Shared"] { tab.click(label) }
  tab.reload()
  expect tab.texts(css(".names li")) == [shown] and tab.texts(css(".notes .note")) == [note]
}

// Adding what a link brought to the visitor's own.

test "a link's names can be added to the visitor's own, and then both go on the board" {
  tab = open_board()
  post_names(tab, "Mine\nrome")
  tab.visit("/?to=Oslo,Rome")
  tab.click("Add to your own")
  wait(4s)
  expect tab.value(names_field) == "Mine\nrome\nOSLO\n"
    and names(tab)[..3] == ["MINE", "ROME", "OSLO"]
}

test "an edit to a link's list outlasts a reload" {
  tab = open_board("/?to=Oslo,Rome")
  tab.click("Add to your own")
  tab.type(names_field, "Bern")
  tab.reload()
  expect tab.value(names_field) == "Bern"
}

test "a timetable's link opens under Shared, and a button adds what the visitor's own lacks" {
  set_time_limit(120s)
  sender = open_board()
  post_timetable(sender, timetable_a)
  sender.click("Copy a link")

  tab = open_tab("/", browser: "friend")
  tab.set_frame_rate(10)
  post_names(tab, "Oslo")
  post_timetable(tab, timetable_b)
  follow_copied_link(tab, from: sender)
  expect all_drawn(tab) == rows_of_a
  expect all_lamp_words(tab) == ["BOARDING", "EXP 09:15", "ON TIME", "CANCELLED", "ON TIME"]
  expect tab.texts(css(".names li:not(.showing)")) == ["23:50, LISBOA, 7, +20"]

  tab.click("Your own")
  expect tab.value(names_field) == "Oslo"
  tab.click("Timetable")
  expect tab.value(timetable_field) == timetable_b

  tab.click("Shared")
  tab.reload()
  tab.click("Add to your timetable")
  expect notes(tab) == ["The board is choosing from your 9 departures."]
  tab.reload()
  expect tab.value(timetable_field) == """
    {timetable_b}
    09:45, PARIS NORD, 4
    09:03, ZURICH HB, 11
    08:50, OSLO, 2B, +25
    09:30, WIEN, , cancelled
    23:50, LISBOA, 7, +20
    09:15, ROMA, 1

    """

  tab.visit("/?to=Paris,Rome")
  wait(4s)
  expect all_drawn(tab)[..2] == ["0900PARIS        1", "0906ROME         6"]
}

test "adding a link notes each remark that differs, and leaves the visitor's lines as they were" {
  mine = "10:00, Bath, 1\n10:30, Rye, 4, +5\n11:00, Ely, 2"
  tab = open_board()
  post_timetable(tab, mine)
  tab.visit("/?timetable=10:00,BATH,1,cancelled;10:30,RYE,4;11:00,ELY,2;11:30,YORK,3")
  tab.click("Add to your timetable")
  wait(4s)
  expect tab.value(timetable_field) == "{mine}\n11:30, YORK, 3\n"
  expect all_lamp_words(tab) == ["ON TIME", "EXP 10:35", "ON TIME", "ON TIME", ""]
  expect notes(tab)[1..] == [
    "The link has 10:00 BATH 1 as cancelled. Your line stays as you typed it.",
    "The link has 10:30 RYE 4 as on time. Your line stays as you typed it.",
  ]

  tab.type(timetable_field, tab.value(timetable_field).replace("Bath, 1", "Bath, 1, cancelled"))
  expect notes(tab) == ["4 departures, not on the board yet."]
}

// Each remark as it's typed, and as a note gives it.
const remarks = [
  ("", "on time"),
  ("+1", "1 minute late"),
  ("+180", "180 minutes late"),
  ("cancelled", "cancelled"),
]

test "each of a link's departures ends up in the timetable with its remark, or has a note" {
  set_time_limit(120s)
  var dice = random.new(each(1, 2, 3))
  tab = open_window()
  for _ in 0..6 {
    var mine = "", theirs = List<Text>(), added = "", noted = List<Text>()
    for train in ["10:00,BATH,1", "10:00,BATH,2", "10:00,ELY,1", "10:01,BATH,1"] {
      // The visitor may lack the train.
      own = remarks.get(dice.below(remarks.size + 1))
      (remark, words) = remarks[dice.below(remarks.size)]
      line = if remark.is_empty() { "{train}" } else { "{train},{remark}" }
      theirs.push(line.replace("+", "%2B"))
      if own is some((own_remark, _)) {
        mine += "{train.lower_ascii()},{own_remark}\n"
        if own_remark != remark {
          noted.push("The link has {train.replace(",", " ")} as {words}")
        }
      } else {
        added += "{line.replace(",", ", ")}\n"
      }
    }

    tab.store(:local, "timetable", json.encode(mine))
    tab.visit("/?timetable={theirs.join(";")}")
    tab.click("Add to your timetable")
    expect tab.value(timetable_field) == mine + added
    expect tab.texts(css(".notes .note")).map(note => copy note.cut('.').0) == noted
  }
}

type Ending = edited | retyped | edited_elsewhere | other_tab | reloaded

test "the notes on a link's remarks stay until an edit, another tab or a reload" {
  set_time_limit(120s)
  (tab, other) = (open_window(), open_window())
  tab.visit("/?timetable=9:00,Oslo,,cancelled")

  // The lines that count are the newest, even if this window hasn't yet heard of them.
  tab.store(:local, "timetable", `"9:00, Oslo"`, is_heard: false)
  tab.click("Add to your timetable")
  for label in ["Timetable", "Copy a link", "Riffle them all"] { tab.click(label) }
  other.click("Timetable")
  wait(2m)
  expect tab.texts(css(".notes .note"))
    == ["The link has 09:00 OSLO as cancelled. Your line stays as you typed it."]

  match each(Ending.all) {
    :edited => tab.type(timetable_field, "9:00, Oslo ")
    :retyped => tab.type(timetable_field, "9:00, Oslo")
    :edited_elsewhere => other.type(timetable_field, "9:00, Oslo, , cancelled")
    :other_tab => for label in ["Shared", "Timetable"] { tab.click(label) }
    :reloaded => tab.reload()
  }

  expect tab.is_visible(timetable_field) and tab.count(css(".notes .note")) == 0
}
