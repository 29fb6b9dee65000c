import ./ink { Ink, picture }
import ./specimen { recognize }

fn heights(half: Str) -> List<F64> {
  numbers = half.replace("M", " ").replace("Z", " ").words().list().filter_map(n => n.to_float())
  numbers.chunks(2).list().map(point => point[1])
}

test "every character has its own drawing, and only the blank has none" {
  drawings = List.filled_by(flaps.count, flap => top_halves[flap] + bottom_halves[flap])
  expect Set.of(drawings).size == flaps.count
  expect drawings[flaps.blank] == ""
  expect not drawings.any(drawing => drawing.lower_ascii().contains("n"))  // As in NaN and inf.
}

test "each half keeps to its own flap" (flap: flaps.Flap) {
  expect heights(top_halves[flap]).all(y => -30.0 <= y <= 0.0)
  expect heights(bottom_halves[flap]).all(y => 0.0 <= y <= 30.0)
}

test "a flap's two halves make its own character" {
  flap = each(0..flaps.count)
  expect recognize(picture(Ink(top_halves[flap]), Ink(bottom_halves[flap]))) == flaps.text([flap])
}

// This is finer than the pictures, and so tells apart the bottom halves of L and E.
test "each stroke that reaches the split goes on in the other half" {
  flap = each(0..flaps.count)
  (top, bottom) = (Ink(top_halves[flap]), Ink(bottom_halves[flap]))
  for tenths in -270..270 {
    x = (F64(tenths) + 0.5) / 10.0
    expect top.covers(x, -0.001) == bottom.covers(x, 0.001)
  }
}
