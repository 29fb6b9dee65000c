// Where things are in the board's picture, in the units of its viewBox.
import ./board { Cell }
import ./departure { Column }
import ./outline { Point }

// The size of one flap, which is half of a character.
pub const flap_width = 54.0
pub const flap_height = 40.0

// The room that each drum has, with its share of the gaps.
const drum_width = 60.0
const drum_height = 94.0

pub const width = 1372.0
pub const height = 536.0

const margin = 24.0
const first_hinge = 98.0

const first_letter = departure.time_width
const first_platform_digit = departure.time_width + departure.name_width

// The middle of a drum's hinge.
pub fn center(cell: Cell) -> Point {
  Point {
    x: margin + (F64(cell.column) + 0.5) * drum_width + gaps_before(cell.column),
    y: first_hinge + F64(cell.row) * drum_height,
  }
}

// There are gaps for the time's colon, and on each side of the destination.
table gaps_before(column: Column) -> F64 {
  0..=1  => 0.0
  2..=3  => 16.0
  4..=15 => 46.0
  else   => 76.0
}

pub fn is_in_name(column: Column) -> Bool { first_letter <= column < first_platform_digit }

pub fn colon(row: board.RowNumber) -> Point {
  left = center(Cell { row, column: 1 })
  Point { x: (left.x + center(Cell { row, column: 2 }).x) / 2.0, y: left.y }
}

// The lamp, and the words beside it, that say what a row is doing.
pub fn remark(row: board.RowNumber) -> Point {
  last = center(Cell { row, column: departure.width - 1 })
  Point { x: last.x + 62.0, y: last.y }
}

pub data Heading { words: Text, at: Point }

pub fn headings() -> List<Heading> {
  [
    heading("TIME", 0),
    heading("DESTINATION", first_letter),
    heading("PLATFORM", first_platform_digit),
  ]
}

fn heading(words: Str, column: Column) -> Heading {
  Heading { words, at: Point { x: center(Cell { row: 0, column }).x - flap_width / 2.0, y: 38.0 } }
}

// The drum under a point. The small gaps between neighbors count as part of them.
pub fn cell_at(point: Point) -> Cell? {
  for row in 0..board.row_count {
    for column in 0..departure.width {
      middle = center(Cell { row, column })
      if (point.y - middle.y).abs() > drum_height / 2.0 { continue }
      if (point.x - middle.x).abs() <= drum_width / 2.0 { return Cell { row, column } }
    }
  }

  none
}
