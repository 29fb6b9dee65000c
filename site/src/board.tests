import ./departure { Destination }

fn board_of(names: [Str]) -> Board {
  var board = Board(names.map(Destination.named), 0)
  _ = board.advance(5.0)
  board
}

fn reading(board: Board) -> List<Text> { board.rows.map(each => flaps.text(each.start().shown)) }

test "a new board shows the start of its list, and repeats a short one" {
  board = board_of(["ROME", "OSLO", "NICE"])
  expect board.is_at_rest()
  expect reading(board) == [
    "0000ROME         1",
    "0006OSLO         6",
    "0010NICE        11",
    "0017ROME         2",
    "0022OSLO         7",
  ]
}

test "the frame rate makes no difference to where a spin ends" {
  var fast = board_of(["ROME"]), slow = board_of(["ROME"])
  cell = Cell { row: 2, column: 5 }
  fast.touch(cell, :spin(40.0))
  slow.touch(cell, :spin(40.0))
  for _ in 0..130 { _ = fast.advance(0.007) }
  for _ in 0..26 { _ = slow.advance(0.035) }
  expect fast.rows == slow.rows and not fast.is_at_rest()
}
