import ./departure { Destination }

const letter = Cell { row: 1, column: 6 }

fn resting_board() -> Board {
  var board = Board(:names(["AMSTERDAM", "VENEZIA"].map(Destination.named)), 0)
  _ = board.advance(5.0)
  board
}

fn beside(x: F64, y: F64) -> Point {
  middle = Layout.wide.drum(letter).at
  Point { x: middle.x + x, y: middle.y + y }
}

// Puts a hand on the letter, moves it through some offsets, and lets go after a wait. Returns the
// flips that the letter has made half a second later.
fn flips_from(offsets: [(F64, F64)], wait: F64) -> Int {
  var board = resting_board()
  before = board.drum(letter).flips
  var hand = Hand.put_down(edit board, :wide, beside(0.0, 0.0), 0.0), time = 0.0
  for (x, y) in offsets {
    time += 16.0
    hand.move(edit board, beside(x, y), time)
    _ = board.advance(0.016)
  }

  _ = board.advance(wait / 1000.0)
  hand.lift(edit board, time + wait)
  _ = board.advance(0.5)
  board.drum(letter).flips - before
}

test "a tap is one flip, even if the finger wobbles" {
  expect flips_from([], 50.0) == 1
  expect flips_from([(2.0, -3.0), (-1.0, 4.0)], 50.0) == 1
}

test "a short pull is caught by the spring" { expect flips_from([(0.0, 20.0)], 300.0) == 0 }

test "a drag winds the drum on by its length, and going back up doesn't unwind it" {
  expect flips_from([(0.0, 40.0), (0.0, 85.0)], 300.0) == 3
  expect flips_from([(0.0, 85.0), (0.0, -60.0)], 300.0) == 3
}

test "a drum that's let go on the way down spins on, and one let go on the way up doesn't" {
  expect flips_from([(0.0, 20.0), (0.0, 50.0), (0.0, 85.0)], 10.0) > 15
  expect flips_from([(0.0, -20.0), (0.0, -50.0), (0.0, -85.0)], 10.0) == 0
}

test "a lifted flap's edge follows the hand" {
  var board = resting_board()
  var hand = Hand.put_down(edit board, :wide, beside(0.0, 35.0), 0.0)
  hand.move(edit board, beside(0.0, -5.0), 100.0)
  expect board.drum(letter).loose[0].angle.to_degrees().is_near(90.0, 0.001)
}

fn spinning(board: Board, row: Int) -> List<Int> {
  List.filled_by(18, i => i).filter(column => board.rows[row].drums[column].speed > 0.0)
}

test "a sweep spins every drum that it crosses, however few moves are reported, and no others" {
  var board = resting_board()
  var hand = Hand.put_down(edit board, :wide, beside(0.0, 0.0), 0.0)
  hand.move(edit board, beside(300.0, 0.0), 100.0)
  expect spinning(board, 1) == [6, 7, 8, 9, 10, 11]
  expect board.rows.map(row => row.is_at_rest()) == [true, false, true, true, true]
  expect not board.rows[1].is_held()
}

type Finger = thumb | index | middle
type Move = down(u8, u8) | to(u8, u8) | up | interrupted | wait(u8)

test "whatever several hands do at once, the board comes to rest when they've gone" (
  moves: List<(Finger, Move)>,
) {
  set_time_limit(120s)
  var board = resting_board(), hands = Map<Finger, Hand>(), time = 0.0
  for (finger, move) in moves {
    time += 10.0
    match move {
      :down(x, y) => if not hands.has(finger) {
        hands[finger] = Hand.put_down(edit board, :wide, beside(F64(x), F64(y)), time)
      }
      :to(x, y) => if edit hands.get(finger) is some(hand) {
        hand.move(edit board, beside(F64(x), F64(y)), time)
      }
      :up | :interrupted => {
        var hand = hands.swap_remove(finger) else continue
        if move == :up { hand.lift(edit board, time) } else { hand.withdraw(edit board) }
      }
      :wait(ms) => _ = board.advance(F64(ms) / 200.0)
    }

    held = board.rows.sum(row => row.drums.count(drum => drum.grip != :free))
    expect held == hands.count((_, hand) => hand.gesture is :holding(_))
  }

  for _, edit hand in hands { hand.lift(edit board, time) }
  _ = board.advance(12.0)
  expect board.is_at_rest()
}

test "a sweep that begins near a drum's edge doesn't miss the next drum" {
  var board = resting_board()
  var hand = Hand.put_down(edit board, :wide, beside(22.0, 0.0), 0.0)
  for step in 1..=10 {
    hand.move(edit board, beside(22.0 + 10.0 * F64(step), 0.0), 16.0 * F64(step))
  }

  expect spinning(board, 1) == [6, 7, 8]
}

type Offset = Int where -27 <= it <= 27
type Stride = Int where 1 <= it <= 80

test "from anywhere on a drum, at any pace, a level sweep spins just the drums on its way" (
  layout: Layout,
  first: Cell,
  last_column: departure.Column,
  offset: Offset,
  stride: Stride,
) {
  (start, end) = (layout.drum(first), layout.drum(Cell { ..first, column: last_column }).at)
  if end == start.at or end.y != start.at.y { return }

  var board = resting_board(), time = 0.0
  var at = Point { ..start.at, x: start.at.x + start.scale * F64(offset) }
  var hand = Hand.put_down(edit board, layout, at, time)
  while at != end {
    at = if at.distance_to(end) <= F64(stride) {
      end
    } else {
      at.moved(at.toward(end), F64(stride))
    }

    time += 16.0
    hand.move(edit board, at, time)
  }

  on_the_way = List.filled_by(18, i => i).filter(column => {
    middle = layout.drum(Cell { ..first, column }).at
    middle.y == end.y and min(start.at.x, end.x) <= middle.x <= max(start.at.x, end.x)
  })

  for row in 0..5 {
    expect spinning(board, row) == if row == first.row { on_the_way } else { [] }
  }
}

type Percent = Int where 0 <= it <= 100

// A point in the space that the drums leave round a row's lamp, right up to their edges.
fn near_lamp(layout: Layout, row: board.RowNumber, across: Percent, down: Percent) -> Point {
  (left, width, above, height) = match layout {
    :wide => (1180.5, 191.0, 46.5, 93.0)
    :narrow => (195.0, 448.0, 50.5, 85.0)
  }

  top = layout.lamp(row).at.y - above
  Point { x: left + width * F64(across) / 100.0, y: top + height * F64(down) / 100.0 }
}

// That's up to ten pixels on a phone, which may take the finger onto a drum.
type Wobble = Int where -15 <= it <= 15

test "a tap anywhere round a lamp picks its row, and changes no drum and no undo" (
  layout: Layout,
  row: board.RowNumber,
  across: Percent,
  down: Percent,
  wobbles: List<(Wobble, Wobble)>,
  earlier: List<(Cell, u8)>,
) {
  set_time_limit(120s)
  var board = resting_board(), time = 0.0
  for (cell, gap) in earlier[..min(earlier.size, 5)] {
    board.focus = cell
    board.brush(cell, 30.0)
    _ = board.advance(F64(gap) / 50.0)
  }

  (before, start) = (copy board.rows, near_lamp(layout, row, across, down))
  var hand = Hand.put_down(edit board, layout, start, time)
  for (x, y) in wobbles {
    time += 16.0
    hand.move(edit board, Point { x: start.x + F64(x), y: start.y + F64(y) }, time)
  }

  hand.lift(edit board, time)
  expect board.focus.row == row
  expect board.rows.map(each => each.phase) == before.map(each => each.phase)
  expect board.rows == before
}

test "a drag that begins round a lamp spins the drums on its way, however slowly it sets off" (
  row: board.RowNumber,
  across: Percent,
  stride: Stride,
) {
  var board = resting_board(), time = 0.0, at = near_lamp(:wide, row, across, 50)
  end = Layout.wide.drum(Cell { row, column: 14 }).at.x
  var hand = Hand.put_down(edit board, :wide, at, time)
  while at.x > end {
    at.x = max(end, at.x - F64(stride))
    time += 16.0
    hand.move(edit board, at, time)
  }

  expect spinning(board, row) == [14, 15, 16, 17] and board.focus == Cell { row, column: 14 }
}
