import ./departure { Destination }
import ./routes
import ./samples { blank, rows_of_b, timetable_a, timetable_b }
import ./typed_timetable { read_timetable }

fn board_of(names: [Str]) -> Board {
  var board = Board(:names(names.map(Destination.named)), 0)
  _ = board.advance(5.0)
  board
}

fn reading(board: Board) -> List<Text> { board.rows.map(each => flaps.text(each.start().shown)) }

test "a new board shows the start of its list, and repeats a short one" {
  board = board_of(["ROME", "OSLO", "NICE"])
  expect board.is_at_rest()
  expect reading(board) == [
    "0000ROME         1",
    "0006OSLO         6",
    "0010NICE        11",
    "0017ROME         2",
    "0022OSLO         7",
  ]
}

test "the frame rate makes no difference to where a spin ends" {
  var fast = board_of(["ROME"]), slow = board_of(["ROME"])
  cell = Cell { row: 2, column: 5 }
  fast.touch(cell, :spin(40.0))
  slow.touch(cell, :spin(40.0))
  for _ in 0..130 { _ = fast.advance(0.007) }
  for _ in 0..26 { _ = slow.advance(0.035) }
  expect fast.rows == slow.rows and not fast.is_at_rest()
}

const seven = ["ROME", "OSLO", "NICE", "BERN", "RIGA", "GRAZ", "LYON"]

fn reading_at(edit board: Board, now: Int) -> List<Text> {
  board.keep_time(now)
  _ = board.advance(5.0)
  reading(board)
}

test "when a train leaves, the rest move up with their times and platforms" {
  var board = board_of(seven)
  before = reading(board)
  expect reading_at(edit board, 0) == before
  after = reading_at(edit board, 1)
  expect after[..4] == before[1..] and after[4] == "0025GRAZ        12"
}

test "after a long sleep, or a clock that's put back, the times are right" {
  var board = board_of(seven)
  expect reading_at(edit board, 24 * 60 * 7)[..2] == ["0000ROME         1", "0006OSLO         6"]
  expect reading_at(edit board, 24 * 60 * 7 - 60)[..2]
    == ["2300ROME        11", "2307OSLO         2"]
}

test "a departure waits for a hand to let go" {
  var board = board_of(seven)
  cell = Cell { row: 3, column: 4 }
  board.touch(cell, :lift(2.0))
  expect reading_at(edit board, 1)[0] == "0000ROME         1"
  board.touch(cell, :let_go)
  _ = board.advance(2.0)
  expect reading_at(edit board, 1)[0] == "0006OSLO         6"
}

// Taps a row's drums on until they spell a name.
fn steer(edit board: Board, row: RowNumber, to: Destination) {
  for i, letter in to.letters {
    cell = Cell { row, column: departure.time_width + i }
    for _ in 0..flaps.flips_between(board.drum(cell).top(), letter) { board.touch(cell, :push) }
  }
}

test "every name in a built-in list can be chosen, and the row keeps its time and platform" {
  list = each(routes.trains, routes.ferries, routes.daydreams)
  var board = Board(:names(list), 0)
  _ = board.advance(5.0)
  before = reading(board)
  for i, destination in reverse list {
    row = i % row_count
    steer(edit board, row, destination)
    _ = board.advance(2.0)
    expect board.rows[row].phase == :arrived
    expect reading(board)[row]
      == before[row][..4] + destination.name().pad_end(12) + before[row][16..]
  }
}

test "in time, the made-up trains bring every name in the list to the board" {
  var board = Board(:names(routes.trains), 0), seen = Set<Destination>()
  for train in 0..2 * routes.trains.size {
    _ = board.advance(4.0)
    board.keep_time(5 * train)
    seen.add(board.rows[0].departure?.destination else panic("it's blank"))
  }

  expect routes.trains.all(train => seen.has(train))
}

fn timetable_of(typed: Str) -> Listing { :timetable(read_timetable(typed).departures) }

fn board_with(typed: Str) -> Board {
  var board = Board(timetable_of(typed), 9 * 60)
  _ = board.advance(5.0)
  board
}

test "a short timetable leaves rows blank, and a departure that has left goes to the back" {
  var board = board_with(timetable_b)
  expect reading_at(edit board, 10 * 60)
    == ["1000BATH         1", "1001BATH         2", "1002BATH         1", blank, blank]
  expect reading_at(edit board, 10 * 60 + 1)
    == ["1001BATH         2", "1002BATH         1", "1000BATH         1", blank, blank]
}

test "a row can choose a departure that isn't among the next five, and takes all of it" {
  var board = board_with(timetable_a)
  steer(edit board, 0, Destination.named("LISBOA"))
  _ = board.advance(6.0)
  expect reading(board)[0] == "2350LISBOA       7"
  expect board.rows[0].departure?.remark == some(:late(20))

  // A minute in which nothing leaves doesn't undo that, but a departure does.
  expect reading_at(edit board, 9 * 60 + 3)[0] == "2350LISBOA       7"
  expect reading_at(edit board, 9 * 60 + 4)[0] == "0850OSLO        2B"
}

test "a board that rolls back after a long wait goes to what's next by then" {
  var board = board_with(timetable_b)
  board.roll_back(10 * 60 + 2)
  _ = board.advance(5.0)
  expect reading(board)[..3] == [rows_of_b[2], rows_of_b[0], rows_of_b[1]]
}

test "names that follow a timetable get the made-up times of that moment" {
  var board = board_with(timetable_b)
  board.post_list(:names(routes.trains), 7)
  _ = board.advance(5.0)
  expect reading(board)[0] == "0010AMSTERDAM   11" and reading(board)[3] == "0025LISBOA      12"
}

// Row 2 has gone from OSLO to LYON.
fn board_with_an_undo() -> Board {
  var board = board_of(seven)
  steer(edit board, 1, Destination.named("LYON"))
  _ = board.advance(5.0)
  board
}

// What a row comes to rest on if it's put back, or none if it can't be.
fn reading_put_back(edit board: Board, row: RowNumber) -> Text? {
  before = copy board
  board.put_back(row)
  if not before.can_put_back(row) {
    expect board.rows == before.rows
    return none
  }

  _ = board.advance(5.0)
  reading(board)[row]
}

test "a row can be put back once, however long it has waited" {
  var board = board_with_an_undo()
  for _ in 0..3 { _ = board.advance(60.0) }
  expect reading_put_back(edit board, 0) is none
  expect reading_put_back(edit board, 1) == "0006OSLO         6"
  expect reading_put_back(edit board, 1) is none
}

test "a row can't be put back while it's held or coasting, but can as soon as it has chosen" {
  var board = board_of(seven)
  cell = Cell { row: 1, column: 0 }
  steer(edit board, 1, Destination.named("LYON"))
  board.touch(cell, :lift(2.0))
  _ = board.advance(5.0)
  expect reading_put_back(edit board, 1) is none
  board.touch(cell, :let_go)
  board.touch(cell, :push)
  expect reading_put_back(edit board, 1) is none
  _ = board.advance(1.0)
  expect board.rows[1].phase == :hunting
  expect reading_put_back(edit board, 1) == "0006OSLO         6"
}

test "a row that's disturbed on its way back remembers what it had just left" {
  var board = board_with_an_undo()
  board.put_back(1)
  _ = board.advance(0.2)
  steer(edit board, 1, Destination.named("GRAZ"))
  _ = board.advance(8.0)
  expect reading(board)[1] == "0006GRAZ         6"
  expect reading_put_back(edit board, 1) == "0006LYON         6"
}

test "once names have moved up, only the row that has the train goes back" {
  var board = board_with_an_undo()
  expect reading_at(edit board, 1)[..2] == ["0006LYON         6", "0010NICE        11"]
  for row in 1..row_count { expect reading_put_back(edit board, row) is none }
  expect reading_put_back(edit board, 0) == "0006OSLO         6"
}

test "a row that's touched as it moves up goes back to its new train's name, if that had one" {
  var board = board_of(seven)
  board.keep_time(1)
  for row in [0, 4] { steer(edit board, RowNumber(row), Destination.named("LYON")) }
  _ = board.advance(8.0)
  expect reading(board)[0] == "0006LYON         6" and reading(board)[4] == "0025LYON        12"
  expect reading_put_back(edit board, 0) == "0006OSLO         6"
  expect reading_put_back(edit board, 4) is none
}

test "a timetable's undo stays in its row while names move up, even if it has a train's time" {
  typed = "0:00, Ely\n0:06, Bath, 6\n0:07, Bath, 6"
  var board = Board(timetable_of(typed), 0)
  _ = board.advance(5.0)
  board.touch(Cell { row: 1, column: 3 }, :push)
  _ = board.advance(5.0)
  board.post_list(:names(routes.trains), 0)
  _ = board.advance(5.0)
  expect reading(board)[1] == "0006VENEZIA      6"
  expect reading_at(edit board, 1)[0] == "0006VENEZIA      6"
  board.post_list(timetable_of(typed), 1)
  expect reading_put_back(edit board, 0) is none
  expect reading_put_back(edit board, 1) == "0006BATH         6"
}

test "a row goes back to a name only while that's on the list" {
  var board = board_with_an_undo()
  for listing in [Listing.names(routes.ferries), timetable_of(timetable_b)] {
    board.post_list(listing, 0)
    _ = board.advance(5.0)
    expect reading_put_back(edit board, 1) is none
  }

  board.post_list(:names(["OSLO", "BERN"].map(Destination.named)), 0)
  expect reading_put_back(edit board, 1) == "0006OSLO         6"
}

test "a row goes back to a departure only while the timetable has it, with the same remark" {
  var board = board_with(timetable_b)
  board.touch(Cell { row: 0, column: 3 }, :push)
  _ = board.advance(5.0)
  board.post_list(timetable_of("9:30, Wien\n10:00, Bath, 1, cancelled"), 9 * 60)
  expect reading_put_back(edit board, 0) is none
  board.post_list(timetable_of("9:30, Wien\n10:00, Bath, 1"), 9 * 60)
  expect reading_put_back(edit board, 0) == "1000BATH         1"
}

test "a row doesn't go back to a blank among names" {
  var board = board_with(timetable_b)
  board.touch(Cell { row: 4, column: 4 }, :push)
  _ = board.advance(5.0)
  expect board.can_put_back(4)
  board.post_list(:names(routes.trains), 9 * 60)
  expect reading_put_back(edit board, 4) is none
}

test "an undo outlasts a timetable's rolling back and moving on" {
  var board = board_with(timetable_a)
  steer(edit board, 0, Destination.named("LISBOA"))
  _ = board.advance(6.0)

  // The time is tapped on too, from 23:50 to 09:50, or LISBOA would still be the nearest.
  steer(edit board, 0, Destination.named("ROMA"))
  for _ in 0..38 { board.touch(Cell { row: 0, column: 0 }, :push) }
  for _ in 0..6 { board.touch(Cell { row: 0, column: 1 }, :push) }
  _ = board.advance(6.0)
  expect reading(board)[0] == "0915ROMA         1"

  board.roll_back(9 * 60)
  _ = board.advance(5.0)
  expect reading(board)[0] == "0903ZURICH HB   11"
  expect reading_at(edit board, 9 * 60 + 4)[0] == "0850OSLO        2B"
  expect reading_put_back(edit board, 0) == "2350LISBOA       7"
  expect board.rows[0].departure?.remark == some(:late(20))
}

test "an undo that a roll back has made needless doesn't return when the board moves on" {
  var board = board_with(timetable_a)
  steer(edit board, 0, Destination.named("LISBOA"))
  _ = board.advance(6.0)
  board.roll_back(9 * 60)
  expect not board.can_put_back(0)
  _ = board.advance(5.0)
  expect reading_at(edit board, 9 * 60 + 4)[0] == "0850OSLO        2B"
  expect reading_put_back(edit board, 0) is none
}

type Event =
  | touch(Cell, Touch)
  | put_back(RowNumber)
  | trains
  | timetable_a
  | timetable_b
  | minutes(u8)
  | pause(u8)
  | roll_back

test "whatever came before, a timetable's rows rest on its departures, and then roll back" (
  events: List<Event>,
) {
  set_time_limit(120s)
  var board = board_of(seven), now = 9 * 60
  for event in events {
    match event {
      :touch(cell, touch) => board.touch(cell, touch)
      :put_back(row) => board.put_back(row)
      :trains => board.post_list(:names(routes.trains), now)
      :timetable_a => board.post_list(timetable_of(timetable_a), now)
      :timetable_b => board.post_list(timetable_of(timetable_b), now)
      :minutes(count) => now += count
      :pause(length) => _ = board.advance(F64(length) / 100.0)
      :roll_back => board.roll_back(now)
    }

    board.keep_time(now)
  }

  board.post_list(timetable_of(timetable_b), 9 * 60)
  for event in events {
    if event is :touch(cell, _) { board.touch(cell, :let_go) }
  }

  _ = board.advance(10.0)
  expect board.is_at_rest() and reading(board).all(line => rows_of_b.has(line))
  board.roll_back(9 * 60)
  _ = board.advance(5.0)
  expect reading(board) == rows_of_b
}

type Minutes = Int where -12 <= it <= 12

type Happening =
  | tap(RowNumber)
  | put_back(RowNumber)
  | moment
  | rest
  | clock(Minutes)
  | other_names
  | timetable_for(Minutes)

// A model of a made-up train: the name that it last finished spelling, and the one to put back.
data Train { spelled: Destination? = none, undo: Destination? = none }

// The five trains on the board, once the clock has gone from one minute to another.
fn remaining(trains: [Train], from: Int, to: Int) -> List<Train> {
  gone = max(0, next_train(to) - next_train(from))
  List.filled_by(row_count, row => trains.get(row + gone) else Train {})
}

test "whatever happens, each train can be put back to its own old name, and to no other" (
  happenings: List<Happening>,
) {
  set_time_limit(120s)

  // With no name in two rows at first, another train's is told from a row's own.
  var names = ["BALI", "CALI", "DALI", "EALI", "FALI", "GALI"].map(Destination.named)
  var others = names[2..].reversed(), board = Board(:names(names), 0), now = 0
  var trains = List.filled(row_count, Train {})
  for happening in [Happening.rest, :tap(1), :tap(4), :rest] + happenings {
    minute = board.minute
    match happening {
      :tap(row) => {
        board.touch(Cell { row, column: departure.time_width }, :push)
        trains[row].undo = trains[row].spelled
      }
      :put_back(row) => {
        if board.can_put_back(row) { trains[row].undo = none }
        board.put_back(row)
      }
      :moment => _ = board.advance(0.7)
      :rest => _ = board.advance(6.0)
      :clock(minutes) => {
        now += minutes
        board.keep_time(now)
      }
      :other_names => {
        others = replace(edit names, others)
        board.post_list(:names(names), now)
      }
      :timetable_for(minutes) => {
        board.post_list(timetable_of(timetable_b), now)
        _ = board.advance(6.0)
        for edit train in trains { train.spelled = none }
        now += minutes
        board.post_list(:names(names), now)
      }
    }

    trains = remaining(trains, minute, board.minute)
    for row in 0..row_count {
      shown = board.rows[row].departure else panic("it's blank")
      edit train = trains[row]
      if board.rows[row].phase == :arrived {
        train.spelled = shown.destination
        if train.undo == train.spelled { train.undo = none }
      }

      var expected = board.rows.map(each => each.departure), tried = copy board
      if train.undo is some(name) and names.has(name) and board.rows[row].phase != :disturbed {
        expected[row] = Departure { ..shown, destination: name }
      }

      tried.put_back(row)
      expect tried.rows.map(each => each.departure?.words()) == expected.map(each => each?.words())
      expect board.can_put_back(row) == (expected[row] != shown)
    }
  }
}
