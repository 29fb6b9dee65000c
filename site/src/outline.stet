// The geometry that turns a pen stroke into a shape, and cuts that shape in two.

pub data Point { x: F64, y: F64 }

// A point where a stroke turns. The turn is rounded off over this distance on each side.
pub data Corner { at: Point, rounding: F64 = 0.0 }

const steps_in_a_curve = 5

pub fn Point.moved(self, direction: Point, distance: F64) -> Point {
  Point { x: @x + direction.x * distance, y: @y + direction.y * distance }
}

pub fn Point.distance_to(self, other: Point) -> F64 { (other.x - @x).hypot(other.y - @y) }

// The direction to another point, with a length of 1.
pub fn Point.toward(self, other: Point) -> Point {
  length = @distance_to(other)
  Point { x: (other.x - @x) / length, y: (other.y - @y) / length }
}

fn Point.dot(self, other: Point) -> F64 { @x * other.x + @y * other.y }

// The points that a pen passes through, with each rounded corner made of short straight lines.
pub fn rounded(corners: [Corner]) -> List<Point> {
  var points = List<Point>()
  for i, corner in corners {
    if corner.rounding == 0.0 {
      points.push(corner.at)
      continue
    }

    from = corner.at.moved(corner.at.toward(corners[i - 1].at), corner.rounding)
    to = corner.at.moved(corner.at.toward(corners[i + 1].at), corner.rounding)
    for step in 0..=steps_in_a_curve {
      points.push(on_curve(from, corner.at, to, F64(step) / F64(steps_in_a_curve)))
    }
  }

  points
}

// With the corner weighted like this, a right angle is rounded by a quarter of a circle.
fn on_curve(from: Point, corner: Point, to: Point, along: F64) -> Point {
  (a, b, c) = ((1.0 - along).powi(2), 1.414 * along * (1.0 - along), along.powi(2))
  Point {
    x: (a * from.x + b * corner.x + c * to.x) / (a + b + c),
    y: (a * from.y + b * corner.y + c * to.y) / (a + b + c),
  }
}

// The polygon that a pen of this width covers. It goes up one side of the line and down the other.
pub fn thickened(line: [Point], width: F64) -> List<Point> {
  one_side(line, width / 2.0) + one_side(line.reversed(), width / 2.0)
}

fn one_side(line: [Point], distance: F64) -> List<Point> {
  List.filled_by(line.size, i => {
    coming = if i == 0 { line[0].toward(line[1]) } else { line[i - 1].toward(line[i]) }
    going = if i == line.size - 1 { coming } else { line[i].toward(line[i + 1]) }
    miter = Point { x: coming.y + going.y, y: -coming.x - going.x }
    line[i].moved(miter, distance / (1.0 + coming.dot(going)))
  })
}

// The part of a polygon that's inside a box.
pub fn cropped(polygon: [Point], top_left: Point, bottom_right: Point) -> List<Point> {
  var kept = cut(polygon, Point { x: -1.0, y: 0.0 }, -top_left.x)
  kept = cut(kept, Point { x: 0.0, y: -1.0 }, -top_left.y)
  kept = cut(kept, Point { x: 1.0, y: 0.0 }, bottom_right.x)
  cut(kept, Point { x: 0.0, y: 1.0 }, bottom_right.y)
}

// Cuts off whatever is further than `limit` in a direction.
fn cut(polygon: [Point], direction: Point, limit: F64) -> List<Point> {
  var kept = List<Point>()
  for i, point in polygon {
    next = polygon[(i + 1) % polygon.size]
    (over, next_over) = (point.dot(direction) - limit, next.dot(direction) - limit)
    if over <= 0.0 { kept.push(point) }
    if over * next_over < 0.0 {
      edge = Point { x: next.x - point.x, y: next.y - point.y }
      kept.push(point.moved(edge, over / (over - next_over)))
    }
  }

  kept
}
