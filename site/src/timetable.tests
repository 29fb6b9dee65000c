import ./samples { timetable_a }
import ./typed_timetable { read_timetable }

fn next_names(typed: Str, now: Int) -> Text {
  next = next_to_leave(read_timetable(typed).departures, now, 5)
  next.map(each => each.destination.name()).join(", ")
}

test "a departure stays until its minute is over, on any day" {
  midnight = each(-1, 0, 20_000) * day
  expect next_names(timetable_a, midnight + 9 * 60 + 3) == "ZURICH HB, OSLO, ROMA, WIEN, PARIS NORD"
  expect next_names(timetable_a, midnight + 9 * 60 + 4) == "OSLO, ROMA, WIEN, PARIS NORD, LISBOA"

  // So does a cancelled one, and one that's delayed past midnight.
  expect next_names(timetable_a, midnight + 9 * 60 + 30).starts_with("WIEN")
  expect next_names(timetable_a, midnight + 9 * 60 + 31).starts_with("PARIS NORD")
  expect next_names(timetable_a, midnight + 10).starts_with("LISBOA")
  expect next_names(timetable_a, midnight + 11).starts_with("ZURICH HB")
}

test "a tie is in typed order, whatever the typed times and names" {
  expect next_names("9:15,B\n9:00,C,,+15\n9:10,A,,+5", 0) == "B, C, A"
}

test "the next five are those that someone on the platform would see go" (
  departures: List<Departure>,
  now: u16,
) {
  var seen = List<Departure>()
  for minute in Int(now)..Int(now) + 1440 {
    for each in departures {
      late_by = if each.remark is :late(minutes) { minutes } else { 0 }
      if (minute - late_by).floor_mod(1440) == each.slot.time { seen.push(each) }
    }
  }

  seen.truncate(5)
  expect next_to_leave(departures, now, 5) == seen
}

fn status_at(line: Str, hour: Int, minute: Int) -> Status {
  status(read_timetable(line).departures[0], hour * 60 + minute)
}

test status_at {
  "9:15,A", 9, 9             => :on_time
  "9:15,A", 9, 10            => :boarding
  "9:15,A", 9, 15            => :boarding
  "9:15,A", 9, 16            => :on_time
  "0:02,A", 23, 57           => :boarding
  "9:15,A,,cancelled", 9, 15 => :cancelled
  "23:50,A,,+20", 23, 50     => :expected(10)
  "23:50,A,,+20", 0, 4       => :expected(10)
  "23:50,A,,+20", 0, 5       => :boarding
}
