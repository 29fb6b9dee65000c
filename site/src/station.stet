// The board that's on the page, the clock that drives it, and the hands that are on it.
import tab
import ./board { Board, Cell, RowNumber }
import ./departure
import ./hand { Hand }
import ./layout { Layout }
import ./listing { Listing }
import ./lists
import ./outline { Point }
import ./row { Touch }
import ./sound

// A sweep at this speed scrambles a row best. A faster one carries drums right round to where they
// were.
const riffle_speed = 30.0

// A board that sets off from rest is at rest again within this time. Its slowest drum goes right
// round in 3 seconds, and the other 2 are ample for the last flaps to stop bouncing.
const settling_seconds = 5.0

pub var board = calmed(Board(lists.at_opening(), local_minute()))
pub var arrangement = fitting_layout()

// The lamps follow this even while the board is too busy to move on.
pub var minute = local_minute()

// There's a hand for each pointer that's down, by the pointer's id.
var hands = Map<Int, Hand>()
var hovered: Cell? = none

live is_at_rest = @board.is_at_rest()
pub live is_timetable_up = @board.listing is :timetable(_)
pub live can_put_back = @board.can_put_back(@board.focus.row)

// The time, in minutes since 1970 on the visitor's clock.
fn local_minute() -> Int {
  Clock.now().ms().floor_div(60_000) + Window.utc_offset_minutes()
}

// What the board does by itself. Each of the three tasks below says when one is due, and
// `move_by_itself` has the rules that they share.
type Move = start_afresh | keep_time | roll_back

// A page that opens behind another tab hasn't turned a drum yet, so it starts when it's first seen.
task open_when_shown {
  if not tab.visible { await move_by_itself(:start_afresh) }
}

// A tab that's shown again looks at the clock at once.
task keep_time {
  restart on tab.visible

  loop {
    await move_by_itself(:keep_time)
    await sleep(2s)
  }
}

// The wait starts again whenever anything on the board moves, and goes on while the tab is hidden.
task roll_back {
  run while @is_at_rest

  await sleep(10s)
  await move_by_itself(:roll_back)
}

fn move_by_itself(move: Move) {
  // A hidden tab has no frames, so a board that set off there would be stuck on its way to
  // departures that will have gone.
  await until tab.visible

  // Only a fresh start interrupts a board that's moving. The others mustn't calm it either, since
  // the visitor may have set it going.
  can_set_off = @is_at_rest or move == :start_afresh
  now = local_minute()
  match move {
    :start_afresh => @board = Board(@board.listing, now)
    :keep_time => {
      @minute = now
      @board.keep_time(now)
    }
    :roll_back => @board.roll_back(now)
  }

  if can_set_off and not @is_at_rest { @board = calmed(@board) }
}

// For a visitor who has asked for less motion, what they didn't start themselves happens at once.
fn calmed(take moving: Board) -> Board {
  if Window.matches_media("(prefers-reduced-motion: reduce)") {
    _ = moving.advance(settling_seconds)
  }

  moving
}

// A board that's at rest asks for no frames.
task animate {
  run while not @is_at_rest

  var last_frame = await Window.next_frame()
  loop {
    now = await Window.next_frame()

    // A hidden tab gets no frames, so a long gap counts as a short one.
    clacks = @board.advance((now - last_frame).clamp(0.0, 100.0) / 1000.0)
    sound.play(clacks)
    last_frame = now
  }
}

pub fn post_list(listing: Listing) {
  if listing != @board.listing { @board.post_list(listing, local_minute()) }
}

pub fn focus_on(cell: Cell) { @board.focus = cell }

pub fn touch(cell: Cell, touch: Touch) { @board.touch(cell, touch) }

pub fn put_back() { @board.put_back(@board.focus.row) }

// Sweeps along a row as a hand would.
pub action riffle_row(row: RowNumber, delay: Duration = 0s) {
  overlap if running

  await sleep(delay)
  for column in 0..departure.width {
    @board.brush(Cell { row, column }, riffle_speed)
    await sleep(30ms)
  }
}

pub fn riffle_board() {
  for row in 0..board.row_count { riffle_row(row, delay: 160ms * row) }
}

pub fn put_hand_down(id: Int, at: Point, time: F64) {
  withdraw_hand(id)
  @hands[id] = Hand.put_down(edit @board, @arrangement, at, time)
}

pub fn move_hand(id: Int, to: Point, time: F64) {
  if edit @hands.get(id) is some(hand) { hand.move(edit @board, to, time) } else { hover(to) }
}

pub fn lift_hand(id: Int, time: F64) {
  var hand = @hands.swap_remove(id) else return
  hand.lift(edit @board, time)
}

pub fn withdraw_hand(id: Int) {
  var hand = @hands.swap_remove(id) else return
  hand.withdraw(edit @board)
}

fn withdraw_all_hands() {
  for id in @hands.keys() { withdraw_hand(id) }
}

// A mouse that passes over the board stirs its flaps, which shows that they're loose.
fn hover(at: Point) {
  under = @arrangement.cell_at(at)
  if under != @hovered and under is some(cell) { @board.flutter(cell, 13.0) }
  @hovered = under
}

// A button that's let go in another window may never be reported.
task let_go_on_leaving {
  loop {
    await Window.wait_for(["blur"])
    withdraw_all_hands()
  }
}

fn fitting_layout() -> Layout {
  (width, height) = Window.size()
  Layout.fitting(width, height)
}

task follow_window {
  loop {
    await Window.wait_for(["resize"])
    if fitting_layout() == @arrangement { continue }

    // The drums are about to move out from under the hands.
    withdraw_all_hands()
    @arrangement = fitting_layout()
  }
}
