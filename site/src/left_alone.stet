// The point of the page, as one claim: a row that's left alone finds its way back to words.
//
// A claim can't let time go by, so this plays frames as the page does. The page never calls it.
import ./board { Board, RowNumber }
import ./drum

// A frame's length in microseconds. The page counts a longer gap as 100 ms.
pub type Frame = Int where 1000 <= it <= 100_000

// The board may be in any state, as long as the row isn't held. It gets 12.5 seconds, and 40 ms
// more for each tap that its busiest drum has yet to catch up with.
pub fn play(edit board: Board, row: RowNumber, frames: [Frame], taps: u8) {
  require not board.rows[row].is_held()
  require board.rows[row].drums.all(each => each.pushes <= taps)
  require frames.sum() >= 12_500_000 + 40_000 * Int(taps)

  // Its drums spell its departure. With names up, that has the time and the platform that it had.
  claim board.rows[row].phase == :arrived
  claim every i, flap in board.rows[row].line() { board.rows[row].drums[i].top() == flap }
  claim if (old board).listing is :names(_) {
    board.rows[row].departure?.slot == (old board).rows[row].departure?.slot
  }

  // If it was disturbed, that's the nearest of the whole list or timetable.
  claim if (old board).rows[row].phase == :disturbed {
    board.rows[row].has_chosen_among((old board).listing)
  }

  // A row takes one tick to choose.
  spec limit = drum.longest_coast + drum.longest_push * Int(taps) + 1 + drum.longest_hunt
  for done, frame in frames {
    invariant board.rows[row].arrives_within(max(0, limit - board.ticks_since(old board)))
    invariant if (old board).rows[row].phase == :disturbed {
      board.rows[row].phase == :disturbed or board.rows[row].chosen_from is not none
    }

    // Rounding may lose a microsecond in each frame, which is at most a thousandth of it.
    invariant 1000 * (4000 * board.ticks_since(old board) + microseconds(board.spare_seconds))
      >= 999 * frames[..done].sum()

    spec before = board
    _ = board.advance(F64(frame) / 1e6)
    proof keeps_up(before.spare_seconds, frame, board.ticks_since(before), board.spare_seconds)
  }
}

spec fn microseconds(spare: F64) -> Int { (spare * 1e6).floor().to_int_clamped(0, 4000) }

proof fn keeps_up(spare: F64, frame: Frame, ticks: Int, new_spare: F64) {
  require 0.0 <= spare < 0.004, 0.0 <= new_spare < 0.004, 0 <= ticks <= 16_000
  require (F64(ticks) * 0.004 + new_spare - (spare + F64(frame) / 1e6)).abs() <= 1e-8

  claim 4000 * ticks + microseconds(new_spare) >= microseconds(spare) + frame - 1

  prove 4000.0 * F64(ticks) + F64(microseconds(new_spare))
    >= F64(microseconds(spare)) + F64(frame) - 1.5
}
