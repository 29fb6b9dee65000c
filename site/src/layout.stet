// Where things are in the board's picture, in the units of its viewBox.
import ./board { Cell, RowNumber }
import ./departure { Column }
import ./outline { Point }

// The size of one flap, which is half of a character.
pub const flap_width = 54.0
pub const flap_height = 40.0

// The room that each drum has, with its share of the gaps.
const drum_width = 60.0
const drum_height = 94.0

const first_letter = departure.time_width
const first_platform_digit = departure.time_width + departure.name_width

// A wide board has each row on one line. A narrow one has a row's time and platform in smaller
// drums above its destination, so that the letters are still big enough for a finger.
pub table Layout | width: F64 | height: F64 | first_hinge: F64 | row_height: F64 {
  wide           | 1372.0     | 536.0       | 98.0             | 94.0
  narrow         | 740.0      | 920.0       | 134.0            | 180.0
}

// The layout for a window of this many pixels.
pub fn Layout.fitting(width: Int, height: Int) -> Layout {
  // A swipe on the board doesn't scroll, so the board mustn't be taller than the window. That can't
  // be helped in one that's tiny, or is over two and a half times as wide as it's tall.
  claim if 480 <= width and 2 * width <= 5 * height {
    F64(width) * result.height <= F64(height) * result.width
  }

  // A phone that's upright gets the bigger letters, even while its keyboard takes up the room.
  claim if width < 480 { result == :narrow }

  is_tall = 4 * height >= 5 * width
  if width < 480 or (width < 700 and is_tall) { :narrow } else { :wide }
}

// The center of something in the picture, and how much it's enlarged.
pub data Place { at: Point, scale: F64 = 1.0 }

pub fn is_in_name(column: Column) -> Bool { first_letter <= column < first_platform_digit }

// A drum's center is the middle of its hinge.
pub fn Layout.drum(self, cell: Cell) -> Place {
  y = @first_hinge + F64(cell.row) * @row_height
  is_small = self == :narrow and not is_in_name(cell.column)
  scale = if is_small { 0.72 } else { 1.0 }
  (first, left) = bank(self, cell.column)
  x = left + (F64(cell.column - first) + 0.5) * drum_width * scale
  Place { at: Point { x, y: if is_small { y - 82.0 } else { y } }, scale }
}

// Drums stand side by side in banks, for the hour, the minute, the destination and the platform.
// This gives the first column of a drum's bank, and its left edge.
table bank(layout: Layout, column: Column) -> (Int, F64) {
  :wide   | 0..=1  => (0, 24.0)
  :wide   | 2..=3  => (2, 160.0)
  :wide   | 4..=15 => (4, 310.0)
  :wide   | _      => (16, 1060.0)
  :narrow | 0..=1  => (0, 10.0)
  :narrow | 2..=3  => (2, 108.0)
  :narrow | 4..=15 => (4, 10.0)
  :narrow | _      => (16, 643.6)
}

// The drum under a point. The small gaps between neighbors count as part of them.
pub fn Layout.cell_at(self, point: Point) -> Cell? {
  for row in 0..board.row_count {
    for column in 0..departure.width {
      Place { at, scale } = @drum(Cell { row, column })
      if (point.y - at.y).abs() > scale * drum_height / 2.0 { continue }
      if (point.x - at.x).abs() <= scale * drum_width / 2.0 { return Cell { row, column } }
    }
  }

  none
}

pub fn Layout.colon(self, row: RowNumber) -> Place {
  (left, right) = (@drum(Cell { row, column: 1 }), @drum(Cell { row, column: 2 }))
  Place { at: Point { x: (left.at.x + right.at.x) / 2.0, y: left.at.y }, scale: left.scale }
}

// The lamp that has a row's state written beside it.
pub fn Layout.lamp(self, row: RowNumber) -> Place {
  y = @colon(row).at.y
  match self {
    :wide => Place { at: Point { x: 1212.0, y } }
    :narrow => Place { at: Point { x: 236.0, y }, scale: 1.35 }
  }
}

// The row whose lamp is at a point. Each lamp has all the space that the drums leave round it.
pub fn Layout.lamp_at(self, point: Point) -> RowNumber? {
  for row in 0..board.row_count {
    (corner, opposite) = @space_round_lamp(row)
    if corner.x < point.x < opposite.x and corner.y < point.y < opposite.y { return row }
  }

  none
}

// Its top left and bottom right corners.
fn Layout.space_round_lamp(self, row: RowNumber) -> (Point, Point) {
  name_top = @drum(Cell { row, column: first_letter }).at.y - drum_height / 2.0
  match self {
    :wide => (
      Point { x: @drum(Cell { row, column: departure.width - 1 }).right(), y: name_top },
      Point { x: @width, y: name_top + @row_height },
    )
    :narrow => (
      Point {
        x: @drum(Cell { row, column: first_letter - 1 }).right(),
        y: name_top + drum_height - @row_height,
      },
      Point { x: bank(self, first_platform_digit).1, y: name_top },
    )
  }
}

fn Place.right(self) -> F64 { @at.x + @scale * drum_width / 2.0 }

pub data Heading { words: Text, place: Place }

pub fn Layout.headings(self) -> List<Heading> {
  match self {
    :wide => [
      heading("TIME", 27.0, 38.0), heading("DESTINATION", 313.0, 38.0),
      heading("PLATFORM", 1063.0, 38.0),
    ]
    :narrow => List.filled_by(
      board.row_count,
      row => heading("PLATFORM", 478.0, @colon(row).at.y + 8.0, scale: 1.35),
    )
  }
}

fn heading(words: Str, x: F64, y: F64, scale: F64 = 1.0) -> Heading {
  Heading { words, place: Place { at: Point { x, y }, scale } }
}
