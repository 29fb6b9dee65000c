import ./departure { Destination, Destinations, Platform, Slot }

const noon = Slot { time: 12 * 60, platform: Platform.numbered(4) }
const cities: Destinations = ["ROME", "OSLO", "NICE", "SAN GIOVANNI"].map(Destination.named)

// The column of a destination's first letter.
const first = 4

fn showing(name: Str) -> Row {
  posted = Departure { slot: noon, destination: Destination.named(name) }
  var row = Row(posted.line().map(flap => Drum(flap)), posted)
  run(edit row, 0.1)
  row
}

fn run(edit row: Row, seconds: F64, destinations: Destinations = cities) {
  var clacks = List<Clack>()
  for _ in 0..(seconds / drum.tick_seconds).to_int_clamped() {
    row.tick(:names(destinations), edit clacks)
  }
}

fn reading(row: Row) -> Text { flaps.text(row.start().shown) }

fn flips_made(row: Row) -> Int { row.drums.sum(each => each.flips) }

test "a drum that's one flap out goes all the way round" {
  var row = showing("ROME")
  before = flips_made(row)
  row.touch(first, :push)
  run(edit row, 0.5)
  expect reading(row) == "1200SOME         4" and row.phase == :disturbed
  run(edit row, 4.0)
  expect reading(row) == "1200ROME         4" and row.is_at_rest()
  expect flips_made(row) == before + 40
}

test "a row that's pushed toward another destination goes on to it" {
  var row = showing("NICE")
  for column in first..first + 4 { row.touch(column, :push) }
  run(edit row, 0.7)

  // From OJDF it's 3 + 5 + 9 + 39 flips to ROME, and 0 + 9 + 8 + 9 to OSLO.
  expect row.chosen_from?.flips_to(Departure { slot: noon, destination: cities[0] }) == 56
  expect row.departure?.destination.name() == "OSLO"
  run(edit row, 3.0)
  expect reading(row) == "1200OSLO         4"
}

test "a row doesn't choose while one of its drums is held" {
  var row = showing("ROME")
  row.touch(first, :lift(1.0))
  row.touch(first + 1, :spin(30.0))
  run(edit row, 10.0)
  expect row.phase == :disturbed and row.is_held()
  row.touch(first, :let_go)
  run(edit row, 5.0)
  expect row.is_at_rest()
}

test "a draft doesn't disturb a row" {
  var row = showing("ROME")
  row.flutter(first, 8.0)
  expect row.phase == :arrived and not row.is_at_rest()
  run(edit row, 1.0)
  expect row.is_at_rest()
}

test "a disturbed row makes its own choice, whatever is posted" {
  var row = showing("ROME")
  row.touch(first, :push)
  row.post(Departure {
    slot: Slot { time: 61, platform: Platform.numbered(12) },
    destination: cities[3],
  })

  run(edit row, 5.0)
  expect reading(row) == "0101ROME        12"
}

// Counts flips by walking along the characters, one at a time.
fn walked(shown: Str, wanted: Str) -> Int {
  order = " ABCDEFGHIJKLMNOPQRSTUVWXYZ0123456789.-'"
  var steps = 0
  for i, start in shown.bytes {
    var at = order.find(start) else panic("it isn't on a flap")
    while order[at] != wanted[i] {
      at = (at + 1) % order.size
      steps += 1
    }
  }

  steps
}

test "however it's handled, a row ends on the nearest destination, by the fewest flips" (
  touches: List<(Column, u8, Bool, u8)>,
) {
  set_time_limit(120s)
  var row = showing("NICE")
  row.touch(0, :let_go)
  for (column, speed, is_push, pause) in touches[..min(touches.size, 8)] {
    run(edit row, F64(pause) / 200.0)
    row.touch(column, if is_push { :push } else { :spin(F64(speed) / 4.0) })
  }

  while row.phase == :disturbed { run(edit row, drum.tick_seconds) }
  lines = cities.map(city => "1200{city.name().pad_end(12)} 4")
  shown = reading(row)
  expected = lines.sorted_by(line => walked(shown, line))[0]
  before = flips_made(row)

  run(edit row, 4.0)
  expect row.is_at_rest() and reading(row) == expected
  expect flips_made(row) - before == walked(shown, expected)
}

fn remembered(row: Row) -> Text? { row.undo?.departure?.destination.name() }

// Four taps take NICE to OSLO.
fn tap_name(edit row: Row) {
  for column in first..first + 4 { row.touch(column, :push) }
}

test "a row remembers what it last finished spelling before it was disturbed" {
  var row = showing("NICE")
  row.flutter(first, 8.0)
  expect row.undo is none
  tap_name(edit row)
  run(edit row, 0.7)
  expect row.phase == :hunting and remembered(row) == "NICE"

  // It never finished OSLO, so the two touches count as one.
  row.touch(0, :let_go)
  run(edit row, 4.0)
  expect reading(row) == "1200OSLO         4" and remembered(row) == "NICE"
  row.touch(first, :push)
  expect remembered(row) == "OSLO"
}

test "a row that comes round to the same words has nothing to remember" {
  var row = showing("ROME")
  row.touch(first, :push)
  run(edit row, 5.0)
  expect reading(row) == "1200ROME         4" and row.undo is none
}

test "a row that's disturbed before its first words has nothing to remember" {
  posted = Departure { slot: noon, destination: cities[3] }
  var row = Row(List.filled(departure.width, Drum(flaps.blank)), posted)
  run(edit row, 0.5)
  row.touch(first, :push)
  run(edit row, 5.0)
  expect row.is_at_rest() and row.undo is none
}
