import ./samples { timetable_a }

fn spelled(typed: Str) -> List<Text> {
  read_timetable(typed).departures.map(each => flaps.text(each.line()))
}

fn misfit_of(line: Str) -> Misfit? {
  _ = read_line(line) catch misfit { return misfit }
  none
}

test "each line is a departure, whether commas or tabs split it" {
  typed = timetable_a.replace(",", each(",", "\t", "\u{a0} ,"))
  expect spelled(typed) == [
    "0945PARIS NORD   4",
    "0903ZURICH HB   11",
    "0850OSLO        2B",
    "0930WIEN          ",
    "2350LISBOA       7",
    "0915ROMA         1",
  ]
  expect read_timetable(typed).departures.map(each => each.remark)
    == [:on_time, :on_time, :late(25), :cancelled, :late(20), :on_time]
  expect read_timetable(typed).notes == []
}

test "a line has two to four parts, and empty ones count" {
  for line in ["0:00,A", "0:00,A,", "0:00,A,,", "0:00\tA\t\t"] { expect misfit_of(line) is none }
  for line in ["09:45 Paris 4", "0:00,A,1,+1,x", "0:00,A,,,", "0:00\tA\t\t\t"] {
    expect misfit_of(line) == Misfit.parts
  }

  expect misfit_of("\t0:00\tA") == Misfit.time and misfit_of("0:00,,1") == Misfit.destination
}

test "every time of day is read, with or without its first zero, and nothing else is" {
  for time in 0..24 * 60 {
    expect read_time(departure.clock(time)) == time
    expect read_time("{time / 60}:{(time % 60).zero_pad(2)}") == time
  }

  for part in [
    "", "24:00", "9:60", "9:5", "009:05", ":05", "0945", "9.45", "+9:45", "9:-5", "9: 5", "9:45:00",
    "９:45",
  ] {
    expect read_time(part) is none
  }
}

test "a platform is one or two plain letters or figures" {
  expect ["z", "0", "04", "Ab"].filter_map(part => read_platform(part)?.name())
    == ["Z", "0", "04", "AB"]
  for part in ["123", "1 2", "-", "4.", "'", "é", "ß", "４"] { expect read_platform(part) is none }
}

test "a remark is a delay of 1 to 180 minutes, or a cancellation" {
  expect ["+1", "+05", "+180", "CANCELLED"].filter_map(part => read_remark(part))
    == [:late(1), :late(5), :late(180), :cancelled]
  for part in [
    "+0", "+181", "10", "-5", "+", "++5", "+ 5", "+5m", "late", "+99999999999999999999",
  ] {
    expect read_remark(part) is none
  }
}

test "a name has the notes that it would in a list, and blank lines count in their numbers" {
  reading = read_timetable("\r\n9:00, San Francisco\r\n \t\n9:00, Bed & bath")
  expect reading.notes.map(note => note.sentence()) == [
    "Line 2: “San Francisco” is cut to SAN FRANCISC, since a row has 12 letters.",
    "Line 4: “Bed & bath” becomes BED BATH, since some of it isn't on the flaps.",
  ]
}

test "a line is a repeat if its drums would show the same as a line that was kept" {
  typed = "9:00, San Francisco, a, +0\n9:00, San Francisc, a\n09:00, SAN FRANCISCA, A, +5\n9:00, San Francisc, b"
  expect spelled(typed) == ["0900SAN FRANCISC A", "0900SAN FRANCISC B"]
  expect read_timetable(typed).notes[1..] == [:repeated(3, "09:00, SAN FRANCISCA, A, +5", 2)]
}

test "each line that isn't blank is kept, or has a note that it's left out" (
  lines: List<(MinuteOfDay?, Text)>,
) {
  typed = lines
    .map(((time, rest)) => if time is some(at) { "{departure.clock(at)},{rest}" } else { rest })
    .join("\n")
  reading = read_timetable(typed)
  expect reading.departures.size + reading.notes.count(note => note is not :renamed(_, _))
    == typed.lines().count(line => not unicode.trim(line).is_empty())
}

// So few lines can be made of these that many are repeats, and some don't fit.
fn typed_from(picks: [(u8, u8, u8, u8)]) -> Text {
  times = ["0:00", "23:59", "24:00"]
  names = ["Łódź", "St. John's Wood", "Cancelled", "San Giovann i"]
  platforms = ["", "0", "2b"]
  remarks = ["", "+1", "+180", "Cancelled"]
  lines = picks.map(
    ((t, n, p, r)) => [times[t % 3], names[n % 4], platforms[p % 3], remarks[r % 4]].join(",")
  )
  lines.join("\n")
}

test "added departures read back as themselves, after those that were typed, with no new note" (
  mine: List<(u8, u8, u8, u8)>,
  theirs: List<(u8, u8, u8, u8)>,
) {
  (typed, other) = (typed_from(mine), typed_from(theirs))
  after = read_timetable(extended(typed, read_timetable(other).departures))
  expect after.departures == read_timetable("{typed}\n{other}").departures
  expect after.notes == read_timetable(typed).notes
  expect extended(typed, read_timetable(typed).departures) == typed
}
