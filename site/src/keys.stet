// Working the board from the keyboard. The keys act on the drum that's in focus.
import ./board { Cell }
import ./departure
import ./outline { Point }
import ./station

// The L key works a hand of its own, by an id that no pointer has.
const hand_id = -100

pub fn press(event: KeyEvent) {
  if event.ctrl or event.alt or event.meta { return }
  focus = station.board.focus
  match event.key {
    "ArrowLeft" => step(0, -1)
    "ArrowRight" => step(0, 1)
    "ArrowUp" => step(-1, 0)
    "ArrowDown" => step(1, 0)
    " " => station.touch(focus, :push)
    "s" | "S" => station.touch(focus, :spin(35.0))
    "l" | "L" => if not event.repeat { raise_flap(focus) }
    "Enter" => station.riffle_row(focus.row)
    "u" | "U" => station.put_back()
    else => return
  }

  event.prevent_default()
}

pub fn release(event: KeyEvent) {
  if event.key is "l" | "L" { drop_flap() }
}

fn step(rows: Int, columns: Int) {
  focus = station.board.focus
  station.focus_on(Cell {
    row: (focus.row + rows).clamp(0, board.row_count - 1),
    column: (focus.column + columns).clamp(0, departure.width - 1),
  })
}

action raise_flap(cell: Cell) {
  restart if running

  // A hand that found the drum taken would sweep up into the next row.
  if station.board.drum(cell).grip != :free { return }

  middle = station.arrangement.drum(cell).at
  station.put_hand_down(hand_id, middle, 0.0)
  for height in 8..=64 by 8 {
    station.move_hand(hand_id, Point { x: middle.x, y: middle.y - F64(height) }, 0.0)
    await sleep(16ms)
  }
}

pub fn drop_flap() {
  raise_flap.stop()
  station.withdraw_hand(hand_id)
}

pub view Help() {
  <p id="keys" class="keys">
    <span><kbd>"Arrows"</kbd> " pick a drum. "</span>
    <span><kbd>"Space"</kbd> " flips it. "</span>
    <span><kbd>"S"</kbd> " spins it. "</span>
    <span>"Holding " <kbd>"L"</kbd> " lifts its flap. "</span>
    <span><kbd>"Enter"</kbd> " riffles its row. "</span>
    <span><kbd>"U"</kbd> " puts the row back."</span>
  </p>
}
