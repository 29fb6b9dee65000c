import ./departure { Destination }
import ./routes
import ./samples { blank, rows_of_b, timetable_a, timetable_b }
import ./typed_timetable { read_timetable }

fn board_of(names: [Str]) -> Board {
  var board = Board(:names(names.map(Destination.named)), 0)
  _ = board.advance(5.0)
  board
}

fn reading(board: Board) -> List<Text> { board.rows.map(each => flaps.text(each.start().shown)) }

test "a new board shows the start of its list, and repeats a short one" {
  board = board_of(["ROME", "OSLO", "NICE"])
  expect board.is_at_rest()
  expect reading(board) == [
    "0000ROME         1",
    "0006OSLO         6",
    "0010NICE        11",
    "0017ROME         2",
    "0022OSLO         7",
  ]
}

test "the frame rate makes no difference to where a spin ends" {
  var fast = board_of(["ROME"]), slow = board_of(["ROME"])
  cell = Cell { row: 2, column: 5 }
  fast.touch(cell, :spin(40.0))
  slow.touch(cell, :spin(40.0))
  for _ in 0..130 { _ = fast.advance(0.007) }
  for _ in 0..26 { _ = slow.advance(0.035) }
  expect fast.rows == slow.rows and not fast.is_at_rest()
}

const seven = ["ROME", "OSLO", "NICE", "BERN", "RIGA", "GRAZ", "LYON"]

fn reading_at(edit board: Board, now: Int) -> List<Text> {
  board.keep_time(now)
  _ = board.advance(5.0)
  reading(board)
}

test "when a service leaves, the rest move up with their times and platforms" {
  var board = board_of(seven)
  before = reading(board)
  expect reading_at(edit board, 0) == before
  after = reading_at(edit board, 1)
  expect after[..4] == before[1..] and after[4] == "0025GRAZ        12"
}

test "after a long sleep, or a clock that's put back, the times are right" {
  var board = board_of(seven)
  expect reading_at(edit board, 24 * 60 * 7)[..2] == ["0000ROME         1", "0006OSLO         6"]
  expect reading_at(edit board, 24 * 60 * 7 - 60)[..2]
    == ["2300ROME        11", "2307OSLO         2"]
}

test "a departure waits for a hand to let go" {
  var board = board_of(seven)
  cell = Cell { row: 3, column: 4 }
  board.touch(cell, :lift(2.0))
  expect reading_at(edit board, 1)[0] == "0000ROME         1"
  board.touch(cell, :let_go)
  _ = board.advance(2.0)
  expect reading_at(edit board, 1)[0] == "0006OSLO         6"
}

test "a new service passes over the places that are on the board, if there are others" {
  places = ["ROME", "OSLO", "NICE"].map(Destination.named)
  expect newcomer(places, places[1..], 4).name() == "ROME"
  expect newcomer(places, places, 4).name() == "OSLO"
}

// Taps a row's drums on until they spell a name.
fn steer(edit board: Board, row: RowNumber, to: Destination) {
  for i, letter in to.letters {
    cell = Cell { row, column: departure.time_width + i }
    for _ in 0..flaps.flips_between(board.drum(cell).top(), letter) { board.touch(cell, :push) }
  }
}

test "every name in a built-in list can be chosen, and the row keeps its time and platform" {
  list = each(routes.trains, routes.ferries, routes.daydreams)
  var board = Board(:names(list), 0)
  _ = board.advance(5.0)
  before = reading(board)
  for i, destination in reverse list {
    row = i % row_count
    steer(edit board, row, destination)
    _ = board.advance(2.0)
    expect board.rows[row].phase == :arrived
    expect reading(board)[row]
      == before[row][..4] + destination.name().pad_end(12) + before[row][16..]
  }
}

test "in time, the timetable brings every name in the list to the board" {
  var board = Board(:names(routes.trains), 0), seen = Set<Destination>()
  for service in 0..2 * routes.trains.size {
    _ = board.advance(4.0)
    board.keep_time(5 * service)
    seen.add(board.rows[0].departure?.destination else panic("it's blank"))
  }

  expect routes.trains.all(train => seen.has(train))
}

fn timetable_of(typed: Str) -> Listing { :timetable(read_timetable(typed).departures) }

fn board_with(typed: Str) -> Board {
  var board = Board(timetable_of(typed), 9 * 60)
  _ = board.advance(5.0)
  board
}

test "a short timetable leaves rows blank, and a departure that has left goes to the back" {
  var board = board_with(timetable_b)
  expect reading_at(edit board, 10 * 60)
    == ["1000BATH         1", "1001BATH         2", "1002BATH         1", blank, blank]
  expect reading_at(edit board, 10 * 60 + 1)
    == ["1001BATH         2", "1002BATH         1", "1000BATH         1", blank, blank]
}

test "a row can choose a departure that isn't among the next five, and takes all of it" {
  var board = board_with(timetable_a)
  steer(edit board, 0, Destination.named("LISBOA"))
  _ = board.advance(6.0)
  expect reading(board)[0] == "2350LISBOA       7"
  expect board.rows[0].departure?.remark == some(:late(20))

  // A minute in which nothing leaves doesn't undo that, but a departure does.
  expect reading_at(edit board, 9 * 60 + 3)[0] == "2350LISBOA       7"
  expect reading_at(edit board, 9 * 60 + 4)[0] == "0850OSLO        2B"
}

test "names that follow a timetable get the made-up times of that moment" {
  var board = board_with(timetable_b)
  board.post_list(:names(routes.trains), 7)
  _ = board.advance(5.0)
  expect reading(board)[0] == "0010AMSTERDAM   11" and reading(board)[3] == "0025LISBOA      12"
}

type Event =
  | touch(Cell, Touch)
  | trains
  | timetable_a
  | timetable_b
  | minutes(u8)
  | pause(u8)
  | roll_back

test "whatever came before, a timetable's rows rest on its departures, and then roll back" (
  events: List<Event>,
) {
  set_time_limit(120s)
  var board = board_of(seven), now = 9 * 60
  for event in events {
    match event {
      :touch(cell, touch) => board.touch(cell, touch)
      :trains => board.post_list(:names(routes.trains), now)
      :timetable_a => board.post_list(timetable_of(timetable_a), now)
      :timetable_b => board.post_list(timetable_of(timetable_b), now)
      :minutes(count) => now += count
      :pause(length) => _ = board.advance(F64(length) / 100.0)
      :roll_back => board.roll_back()
    }

    board.keep_time(now)
  }

  board.post_list(timetable_of(timetable_b), 9 * 60)
  for event in events {
    if event is :touch(cell, _) { board.touch(cell, :let_go) }
  }

  _ = board.advance(10.0)
  expect board.is_at_rest() and reading(board).all(line => rows_of_b.has(line))
  board.roll_back()
  _ = board.advance(5.0)
  expect reading(board) == rows_of_b
}
