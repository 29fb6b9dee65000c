import ./board { Cell }
import ./routes
import ./row { Touch }

// The claim stops when the row spells its words, and this goes on until the last flap lies still.
test "whatever is done to a board, it comes to rest on words from its list" (
  touches: List<(Cell, Touch, u8)>,
  frame: Frame,
) {
  set_time_limit(120s)
  var handled = Board(:names(routes.trains), 0)
  for (cell, touch, pause) in touches {
    handled.touch(cell, touch)
    _ = handled.advance(F64(pause) / 1000.0)
  }

  for (cell, _, _) in touches { handled.touch(cell, :let_go) }
  taps = u8(handled.rows.flat_map(row => row.drums.map(drum => drum.pushes)).max() else 0)
  play(edit handled, 0, List.filled(1 + (12_500_000 + 40_000 * Int(taps)) / frame, frame), taps)
  expect handled.is_at_rest()
  expect handled.rows.all(
    row => row.departure is some(shown) and routes.trains.has(shown.destination)
  )
}
