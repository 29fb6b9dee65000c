// The board's own typeface. Each character is drawn with a pen, and then cut in half, as it is when
// it's printed on two flaps. That's all done as the page is built, so a flap needs no font and no
// clipping, and looks the same on every device.
import ./flaps
import ./outline { Corner, Point }

// The pen's center moves in a box of this size.
const width = 26.0
const height = 52.0
const pen = 7.4

// SVG paths, in the order of the flaps. The origin is the middle of the character, at the hinge.
pub const top_halves: List<Text> = halves(-pen / 2.0, height / 2.0)
pub const bottom_halves: List<Text> = halves(height / 2.0, height + pen / 2.0)

// Strokes are separated by "|". Each corner is "x,y", and a third number rounds it off. Crossbars
// keep clear of the split, which is at a height of 26.
table strokes(character: u8) -> Str {
  'A'  => "-1,52 13,-3 27,52 | 6,38 20,38"
  'B'  => "0,52 0,0 25,0,10 25,21,10 3,21 | 3,21 26,21,12 26,52,12 0,52"
  'C'  => "26,12.5 26,0,12 0,0,12 0,52,12 26,52,12 26,39.5"
  'D'  => "0,52 0,0 26,0,13 26,52,13 0,52"
  'E'  => "24,0 2,0 2,52 24,52 | 2,21 19,21"
  'F'  => "24,0 2,0 2,52 | 2,21 19,21"
  'G'  => "26,12.5 26,0,12 0,0,12 0,52,12 26,52,12 26,31 16,31"
  'H'  => "0,0 0,52 | 26,0 26,52 | 0,21 26,21"
  'I'  => "13,0 13,52 | 5,0 21,0 | 5,52 21,52"
  'J'  => "24,0 24,52,11 1,52,11 1,40"
  'K'  => "0,0 0,52 | 25,0 3,31 | 12,22 26,52"
  'L'  => "3,0 3,52 24,52"
  'M'  => "-1,52 -1,-4 13,30 27,-4 27,52"
  'N'  => "0,52 0,-2 26,54 26,0"
  'O'  => "0,26 0,0,12.5 26,0,12.5 26,52,12.5 0,52,12.5 0,26"
  'P'  => "1,52 1,0 26,0,12 26,31,12 1,31"
  'Q'  => "0,26 0,0,12.5 26,0,12.5 26,52,12.5 0,52,12.5 0,26 | 16,39 27,52"
  'R'  => "0,52 0,0 25,0,12 25,31,12 0,31 | 15,34 25,52"
  'S'  => "25,11.5 25,0,11 1,0,11 1,20,8 26,31,8 26,52,12 0,52,12 0,39.5"
  'T'  => "0,0 26,0 | 13,0 13,52"
  'U'  => "0,0 0,52,12.5 26,52,12.5 26,0"
  'V'  => "-1,0 13,55 27,0"
  'W'  => "-3,0 4,54 13,20 22,54 29,0"
  'X'  => "1,0 25,52 | 25,0 1,52"
  'Y'  => "0,0 13,30 13,52 | 26,0 13,30 13,52"
  'Z'  => "1,0 25,0 1,52 26,52"
  '0'  => "2,26 2,0,10.5 24,0,10.5 24,52,10.5 2,52,10.5 2,26"
  '1'  => "6,9 16,-1 16,52"
  '2'  => "2,11 2,0,10.5 24,0,10.5 24,20,6 2,47 2,52 24,52"
  '3'  => "2,10.5 2,0,10 23,0,10 23,21,10 12,21 | 12,21 24,21,11 24,52,11 2,52,10.5 2,41"
  '4'  => "14,0 1,40 26,40 | 20,24 20,52"
  '5'  => "22,0 3,0 3,21 24,21,11 24,52,11 2,52,10.5 2,41"
  '6'  => "23,10.5 23,0,10 2,0,10.5 2,52,10.5 24,52,10.5 24,21,10.5 2,21"
  '7'  => "2,0 24,0 9,52"
  '8'  => "13,21 3,21,9.5 3,0,9.5 23,0,9.5 23,21,9.5 2,21,10.5 2,52,10.5 24,52,10.5 24,21,10.5 13,21"
  '9'  => "3,41.5 3,52,10 24,52,10.5 24,0,10.5 2,0,10.5 2,31,10.5 24,31"
  '.'  => "13,51 13,52"
  '-'  => "6,31 20,31"
  '\'' => "14,0 12,12"
  else => ""
}

fn halves(top: F64, bottom: F64) -> List<Text> {
  (top_left, bottom_right) = (Point { x: -7.0, y: top }, Point { x: width + 7.0, y: bottom })
  flaps.characters.bytes.map(character => {
    shapes(character).map(shape => path(outline.cropped(shape, top_left, bottom_right))).join("")
  })
}

fn shapes(character: u8) -> List<List<Point>> {
  lines = strokes(character).split('|').list().filter(stroke => not stroke.is_blank())
  lines.map(stroke => {
    line = outline.rounded(stroke.words().list().map(corner))
    outline.thickened(overshot(overshot(line).reversed()), pen)
  })
}

fn corner(written: Str) -> Corner {
  numbers = written.split(',').list().map(n => n.to_float() else panic("{n} isn't a number"))
  Corner { at: Point { x: numbers[0], y: numbers[1] }, rounding: numbers.get(2) else 0.0 }
}

// Runs a line on past its end. A leg runs well past the top or the foot of the character, so that
// it's cut off level there.
fn overshot(line: [Point]) -> List<Point> {
  end = line[line.size - 1]
  direction = line[line.size - 2].toward(end)
  is_leg = (end.y == 0.0 or end.y == height) and direction.y != 0.0
  line[..line.size - 1] + [end.moved(direction, if is_leg { pen } else { pen / 2.0 })]
}

fn path(polygon: [Point]) -> Text {
  if polygon.is_empty() { return "" }
  points = polygon.map(p => "{(p.x - width / 2.0).round_to(1)} {(p.y - height / 2.0).round_to(1)}")
  "M{points.join(" ")}Z"
}
