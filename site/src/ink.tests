// Reads a drawing as an eye would, by where its ink is. It uses none of the page's own code.
import ./outline { Point }

pub data Ink { polygons: List<List<Point>> }

fn numbers(text: Str) -> List<F64> {
  text.words().list().map(word => word.to_float() else panic("{word} isn't a number"))
}

// Reads a path of straight lines, such as "M0 0 4 0 4 4Z", with its SVG transform.
pub fn Ink.new(path: Str, transform: Str = "scale(1 1)") -> Ink {
  factors = transform.strip_prefix("scale(")?.strip_suffix(")") else panic("can't read {transform}")
  scale = numbers(factors)
  outlines = path.replace("Z", "").split('M').list().filter(outline => not outline.is_empty())
  Ink {
    polygons: outlines.map(outline => {
      numbers(outline)
        .chunks(2)
        .list()
        .map(xy => Point { x: xy[0] * scale[0], y: xy[1] * scale[1] })
    }),
  }
}

// SVG fills a point if the outlines wind round it more often one way than the other.
pub fn Ink.covers(self, x: F64, y: F64) -> Bool {
  var turns = 0
  for polygon in @polygons {
    for i, from in polygon {
      to = polygon[(i + 1) % polygon.size]
      if (from.y <= y) == (to.y <= y) { continue }
      if from.x + (to.x - from.x) * (y - from.y) / (to.y - from.y) > x {
        turns += if to.y > from.y { 1 } else { -1 }
      }
    }
  }

  turns != 0
}

// The lines of a coarse picture of two halves, drawn about the same hinge.
pub fn picture(top: Ink, bottom: Ink) -> List<Text> {
  List.filled_by(12, line => {
    y = (F64(line) - 5.5) * 5.03
    dots = List.filled_by(11, column => {
      x = (F64(column) - 5.0) * 3.01
      if top.covers(x, y) or bottom.covers(x, y) { '#' } else { '.' }
    })

    dots.map(dot => "{dot}").join("")
  })
}

// The height of a flap's free edge, from its outline. It's negative above the hinge.
pub fn free_edge(outline: Str) -> F64 { numbers(outline.split('Q').list()[1].cut('H').0)[1] }
