// What a finger or a mouse does to the board, from the moment it's put down until it's lifted.
//
// A tap is one flip. Dragging down winds a drum on, and letting go on the move spins it. Dragging
// up lifts a flap. Moving sideways turns any of those into a sweep, which spins each drum that it
// passes. A tap on a lamp only picks its row.
import ./board { Board, Cell }
import ./layout { Layout, flap_height }
import ./outline { Point }

// Distances are in the picture's units, and times are in milliseconds.
const tap_wobble = 12.0
const drag_per_flip = 26.0
const sweep_step = 12.0

// A tap on a lamp may wander further, since it would cost an undo if it were taken for a sweep.
const lamp_wobble = 24.0

// A hand that has been still for this long is no longer moving when it lets go.
const pause = 90.0

// How hard a finger leans on the spring just by resting on the flap.
const resting_strain = 0.35

// `anchor` is the height at which the hand would be neither pulling nor lifting.
data Hold { cell: Cell, from: Point, anchor: F64, is_tap: Bool = true }

// A hand that's holding a drum or tapping a lamp may turn to sweeping, and then stays so.
type Gesture = holding(Hold) | tapping_lamp(from: Point) | sweeping

pub type Hand {
  layout: Layout,
  at: Point,
  time: F64,
  gesture: Gesture,
  // In units a second.
  velocity: Point = Point { x: 0.0, y: 0.0 },
}

pub fn Hand.put_down(edit board: Board, layout: Layout, at: Point, time: F64) -> Hand {
  // Picking a row by its lamp changes no drum and no undo.
  claim if layout.lamp_at(at) is some(row) {
    board.focus.row == row
      and identical(board.rows, old board.rows)
      and identical(result.gesture, Gesture.tapping_lamp(at))
  }

  if layout.lamp_at(at) is some(row) {
    board.focus.row = row
    return Hand { layout, at, time, gesture: :tapping_lamp(at) }
  }

  // A drum has room for one hand, so a second can only sweep.
  if layout.cell_at(at) is some(cell) and board.drum(cell).grip == :free {
    board.focus = cell
    board.touch(cell, :press(resting_strain))
    return Hand { layout, at, time, gesture: :holding(Hold { cell, from: at, anchor: at.y }) }
  }

  Hand { layout, at, time, gesture: :sweeping }
}

pub fn Hand.move(edit self, edit board: Board, to: Point, time: F64) {
  // A finger that wobbles on a lamp does nothing, even if that takes it onto a drum.
  claim if old @gesture is :tapping_lamp(start) and start.distance_to(to) < lamp_wobble {
    identical(board, old board) and identical(@gesture, old @gesture)
  }

  previous = @at
  @track(to, time)
  match edit @gesture {
    :holding(hold) => {
      if not is_sideways(hold.from, to) { return hold.drag(edit board, to) }

      // The hand may be over another drum by now, but has touched only the one that it held.
      held = hold.cell
      @withdraw(edit board)
      board.brush(held, @sweep_speed())
      @sweep(edit board, previous, held)
    }
    :tapping_lamp(from) => {
      if from.distance_to(to) < lamp_wobble { return }

      // The sweep takes in what the hand crossed while it still seemed to be tapping.
      @sweep(edit board, from, @layout.cell_at(from))
      @gesture = :sweeping
    }
    :sweeping => @sweep(edit board, previous, @layout.cell_at(previous))
  }
}

pub fn Hand.lift(edit self, edit board: Board, time: F64) {
  claim if old @gesture is :holding(held) { board.drum(held.cell).grip == :free }
  claim if old @gesture is not :holding(_) { identical(board, old board) }

  :holding(hold) = copy @gesture else return
  @withdraw(edit board)
  if hold.is_tap {
    board.touch(hold.cell, :push)
  } else if time - @time < pause and @at.y > hold.from.y {
    board.touch(hold.cell, :spin(@velocity.y / drag_per_flip))
  }
}

// Lets go without a tap or a spin, as when the browser interrupts a touch.
pub fn Hand.withdraw(edit self, edit board: Board) {
  claim @gesture is :sweeping
  claim if old @gesture is :holding(held) { board.drum(held.cell).grip == :free }

  if @gesture is :holding(hold) { board.touch(hold.cell, :let_go) }
  @gesture = :sweeping
}

// Pointers report unevenly, so the velocity is smoothed over the last few moves.
fn Hand.track(edit self, to: Point, time: F64) {
  elapsed = max(time - @time, 4.0)
  weight = 1.0 - (-elapsed / 25.0).exp()
  @velocity.x += ((to.x - @at.x) * 1000.0 / elapsed - @velocity.x) * weight
  @velocity.y += ((to.y - @at.y) * 1000.0 / elapsed - @velocity.y) * weight
  @at = to
  @time = time
}

// A long drag up or down is allowed to wander more than a short one.
fn is_sideways(from: Point, to: Point) -> Bool {
  (to.x - from.x).abs() > 22.0 + 0.5 * (to.y - from.y).abs()
}

fn Hold.drag(edit self, edit board: Board, to: Point) {
  // However far it's dragged, over whichever rows, it works only its own.
  claim @cell == old @cell
  claim every row, each in board.rows { row == @cell.row or identical(each, (old board.rows)[row]) }

  if @is_tap and @from.distance_to(to) < tap_wobble { return }
  @is_tap = false

  while to.y - @anchor >= drag_per_flip {
    @anchor += drag_per_flip
    board.touch(@cell, :push)
  }

  pull = to.y - @anchor
  board.touch(@cell, if pull >= 0.0 { :press(pull / drag_per_flip) } else { :lift(raised(-pull)) })
}

// The angle of a hanging flap whose edge has been raised by this much.
fn raised(distance: F64) -> F64 { min(1.0, distance / flap_height - 1.0).acos() }

// A fast hand crosses several drums between two reports, so this follows the line between them.
fn Hand.sweep(self, edit board: Board, from: Point, last_touched: Cell?) {
  distance = from.distance_to(@at)
  steps = (distance / sweep_step).ceil().to_int_clamped(0, 1000)
  var last = last_touched
  for step in 1..=steps {
    under = @layout.cell_at(from.moved(from.toward(@at), distance * F64(step) / F64(steps)))
    if under != last and under is some(cell) {
      board.focus = cell
      board.brush(cell, @sweep_speed())
    }

    last = under
  }
}

// In flaps a second. Even the slowest sweep turns a flap or two.
fn Hand.sweep_speed(self) -> F64 { min(9.0 + 0.017 * @velocity.x.hypot(@velocity.y), 38.0) }
