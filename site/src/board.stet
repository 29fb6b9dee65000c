// The whole board: its rows, and the list that they choose from.
import ./departure { Column, Departure, Slot }
import ./drum { Drum }
import ./flaps
import ./listing { Listing }
import ./made_up_trains {
  MadeUpTrains, have_followed_trains, is_train, next_train, old_name, remembers_only, slot_of,
}
import ./row { Clack, Row, Touch }
import ./timetable

pub const row_count = 5

pub type RowNumber = Int where 0 <= it < row_count

// Where a drum is on the board.
pub data Cell { row: RowNumber, column: Column }

pub spec data Ticks { count: Int }

pub type Board {
  pub readonly rows: List<Row>,
  pub readonly listing: Listing,
  // The drum that a hand was last on, or that was picked with the keys.
  pub focus: Cell = Cell { row: 0, column: departure.time_width },
  // The time that the board has moved on to, in minutes since 1970 on the visitor's clock.
  pub readonly minute: Int,
  // Which made-up trains carry the names.
  pub readonly trains: MadeUpTrains,
  // The time that was too short to make another tick.
  pub readonly spare_seconds: F64 = 0.0,
  // The ticks that have gone by, which only proofs count.
  pub readonly ticks: ProofOnly<Ticks> = proof_only(Ticks { count: 0 }),
}
  claim @rows.size == row_count and 0.0 <= @spare_seconds < drum.tick_seconds
  // No drum is ever wound back or reset, whether by a hand, a new list or the clock.
  claim every method { has_not_gone_back(old @rows, @rows) }
  // A row that has chosen took the nearest of the board's whole list, as that is now.
  claim every each in @rows { each.chosen_from is none or each.has_chosen_among(@listing) }
  // A row that was disturbed stays so until it has chosen.
  claim every method { have_chosen_or_wait(old @rows, @rows) }
  // Only a new list changes what the rows choose from.
  claim every method except [post_list] { @listing == old @listing }
  claim every number, each in @rows { belongs(each.departure, @listing, made_up(@minute, number)) }
  // While names are up, only the clock changes a row's time or platform.
  claim every method except [keep_time] {
    if old @listing is :names(_) and @listing is :names(_) { has_same_slots(old @rows, @rows) }
  }
  // What a row remembers from among names is of its own train, and never of another.
  claim if @listing is :names(_) { @trains.first == next_train(@minute) }
  claim every number, each in @rows { remembers_only(each, slot_of(@trains.first + number)) }
  // Neither the clock nor a new list parts a train from its undo, or gives it another's.
  claim every method except [touch, brush, put_back, advance] {
    have_followed_trains(old @rows, @rows, old @trains.first, @trains.first)
  }

// A timetable's row is blank, or has the whole of one of its departures. A name has its made-up
// train's slot.
spec fn belongs(shown: Departure?, listing: Listing, slot: Slot) -> Bool {
  match listing {
    :names(_) => is_train(shown, slot)
    :timetable(departures) => if shown is some(each) { departures.has(each) }
  }
}

spec fn made_up(now: Int, row_number: Int) -> Slot { slot_of(next_train(now) + row_number) }

// If a timetable is up, the rows have its next departures in order, and any that are spare are
// blank.
spec fn has_next_five(rows: [Row], listing: Listing, now: Int) -> Bool {
  if listing is :timetable(departures) {
    every number, each in rows {
      each.departure == timetable.next_to_leave(departures, now, row_count).get(number)
    }
  }
}

spec fn have_chosen_or_wait(before: [Row], now: [Row]) -> Bool {
  every row in 0..row_count {
    if before[row].phase == :disturbed {
      now[row].phase == :disturbed or now[row].chosen_from is not none
    }
  }
}

spec fn has_same_slots(before: [Row], now: [Row]) -> Bool {
  every row in 0..row_count { now[row].departure?.slot == before[row].departure?.slot }
}

spec fn has_not_gone_back(before: [Row], now: [Row]) -> Bool {
  every row in 0..row_count {
    every column in 0..departure.width {
      now[row].drums[column].flips >= before[row].drums[column].flips
    }
  }
}

// A blank board, which sets off to show the listing.
pub fn Board.new(take listing: Listing, now: Int) -> Board {
  claim result.listing == old listing and result.minute == now
  claim has_next_five(result.rows, result.listing, now)

  var rows = List.filled_by(row_count, number => Row(blank_drums(number), none))
  var trains = MadeUpTrains(now)
  post_lineup(edit rows, edit trains, listing, now)
  Board { rows, listing, minute: now, trains }
}

// Gives the rows the start of a list, or a timetable's next departures.
fn post_lineup(edit rows: List<Row>, edit trains: MadeUpTrains, listing: Listing, now: Int) {
  match listing {
    :names(names) => trains.post_names(edit rows, names, now)
    :timetable(departures) => {
      posted = next_five(departures, now)
      for number, edit each in rows { each.post(posted.get(number)) }
    }
  }
}

fn next_five(departures: [Departure], now: Int) -> List<Departure> {
  timetable.next_to_leave(departures, now, row_count)
}

fn blank_drums(row_number: Int) -> List<Drum> {
  List.filled_by(departure.width, column => {
    Drum(flaps.blank, pace: 0.88 + 0.24 * scatter(row_number * departure.width + column))
  })
}

// A number from 0 to 1 that looks random, but is always the same for the same seed.
fn scatter(seed: Int) -> F64 { ((F64(seed) * 12.9898).sin() * 43758.5453).floor_mod(1.0) }

pub fn Board.drum(self, cell: Cell) -> read Drum { @rows[cell.row].drums[cell.column] }

pub fn Board.is_at_rest(self) -> Bool {
  claim result == every row in 0..row_count { @rows[row].is_at_rest() }
  claim if result {
    every each in @rows {
      every character in each.drums { character.top() == character.bottom() }
    }
  }

  @rows.all(each => each.is_at_rest())
}

pub fn Board.touch(edit self, cell: Cell, touch: Touch) {
  // It disturbs that row and no other.
  claim @rows[cell.row].phase == :disturbed
  claim every row, each in @rows { row == cell.row or identical(each, (old @rows)[row]) }
  claim if touch == :let_go { @drum(cell).grip == :free }

  @rows[cell.row].touch(cell.column, touch)
}

pub fn Board.can_put_back(self, row: RowNumber) -> Bool {
  // It's refused only if there's nothing to put back, or if that would break one of the board's
  // rules.
  claim result
    == (@rows[row].undo is some(earlier)
      and earlier.departure != @rows[row].departure
      and @rows[row].phase != :disturbed
      and belongs(earlier.departure, @listing, made_up(@minute, row))
      and is_listed(earlier.departure, @listing))

  // So the time that has gone by is never a reason to refuse a train its old name.
  claim if @listing is :names(names) and old_name(@rows[row].undo) is some(name) {
    result
      == (names.has(name)
        and name != @rows[row].departure?.destination
        and @rows[row].phase != :disturbed)
  }

  @rows[row].can_put_back(@listing)
}

// With names up, it's one of them.
spec fn is_listed(shown: Departure?, listing: Listing) -> Bool {
  if listing is :names(names) { shown is some(each) and names.has(each.destination) }
}

pub fn Board.put_back(edit self, row: RowNumber) {
  // The row is given the whole of what it remembers, and that uses up its undo.
  claim if old @can_put_back(row) {
    (old @rows)[row].undo is some(earlier)
      and earlier.departure == @rows[row].departure
      and @rows[row].phase == :hunting
      and @rows[row].chosen_from is none
  } else {
    identical(self, old self)
  }

  claim if old @can_put_back(row) { @rows[row].undo is none }

  // Every other row keeps its drums and its undo, and this one's drums have yet to move.
  claim every other, each in @rows { other == row or identical(each, (old @rows)[other]) }
  claim identical(@rows[row].drums, (old @rows)[row].drums)

  @rows[row].put_back(@listing)
}

// Changes the listing, and gives each row a departure from it.
pub fn Board.post_list(edit self, take listing: Listing, now: Int) {
  claim @listing == old listing
  claim has_next_five(@rows, @listing, now)
  claim if old @listing is :timetable(_) or @listing is :timetable(_) { @minute == now }

  keeps_times = @listing is :names(_) and listing is :names(_)
  if not keeps_times { @minute = now }
  @listing = listing
  post_lineup(edit @rows, edit @trains, @listing, @minute)
}

// Moves the board on past whatever has left. That waits until the board is at rest, so that it
// never takes a row out of someone's hands.
pub fn Board.keep_time(edit self, now: Int) {
  claim if not old @is_at_rest() { identical(self, old self) } else { @minute == now }
  claim if @listing is :timetable(departures) {
    if next_five(departures, @minute) != next_five(departures, old @minute) {
      has_next_five(@rows, @listing, now)
    }
  }

  if now == @minute or not @is_at_rest() { return }

  match @listing {
    :names(names) => @trains.move_up(edit @rows, names, now)
    :timetable(departures) => {
      posted = next_five(departures, now)
      if posted != next_five(departures, @minute) { post_changes(edit @rows, posted) }
    }
  }

  @minute = now
}

// Undoes the rows' choices from a timetable, for what's next now. A choice among names stands.
pub fn Board.roll_back(edit self, now: Int) {
  claim if not old @is_at_rest() or @listing is :names(_) { identical(self, old self) }
  claim if old @is_at_rest() { has_next_five(@rows, @listing, now) }

  if @listing is :timetable(departures) and @is_at_rest() {
    @minute = now
    post_changes(edit @rows, next_five(departures, now))
  }
}

// A row that's already right is left alone, so that its lamp doesn't blink.
fn post_changes(edit rows: List<Row>, posted: [Departure]) {
  claim every number, each in rows { each.departure == posted.get(number) }

  for number, edit each in rows {
    if each.departure != posted.get(number) { each.post(posted.get(number)) }
  }
}

// A passing hand catches some drums better than others, and so scrambles a row.
pub fn Board.brush(edit self, cell: Cell, speed: F64) {
  claim @rows[cell.row].phase == :disturbed
  claim every row, each in @rows { row == cell.row or identical(each, (old @rows)[row]) }

  luck = scatter(@drum(cell).flips * 97 + cell.row * departure.width + cell.column)
  @touch(cell, :spin(speed * (0.55 + 0.9 * luck)))
}

pub fn Board.flutter(edit self, cell: Cell, speed: F64) {
  @rows[cell.row].flutter(cell.column, speed)
}

pub spec fn Board.ticks_since(self, earlier: Board) -> Int { @ticks.count - earlier.ticks.count }

spec fn seconds_in(ticks: Int) -> F64 { F64(ticks) * drum.tick_seconds }

// Each row is this many ticks nearer to spelling a destination.
spec fn are_nearer(before: [Row], now: [Row], ticks: Int) -> Bool {
  every row in 0..row_count {
    every wait in 0..1_000_000 {
      if before[row].arrives_within(wait) { now[row].arrives_within(wait - ticks) }
    }
  }
}

// Lets time go by, and returns the flaps that landed.
pub fn Board.advance(edit self, seconds: F64) -> List<Clack> {
  require 0.0 <= seconds <= 60.0

  claim terminates

  // Time alone doesn't change a choice that's been made, or a departure that was posted.
  claim every row, before in old @rows {
    if before.phase != :disturbed {
      @rows[row].phase != :disturbed
        and @rows[row].departure == before.departure
        and @rows[row].chosen_from == before.chosen_from
    }
  }

  // Every row gets every tick.
  claim are_nearer(old @rows, @rows, @ticks_since(old self))

  // No time is lost.
  claim 0 <= @ticks_since(old self) <= 16_000
  claim (seconds_in(@ticks_since(old self)) + @spare_seconds - (old @spare_seconds + seconds)).abs()
    <= 1e-8

  var clacks = List<Clack>()
  @spare_seconds += seconds
  spec start = @spare_seconds
  spec var ticks = 0
  while @spare_seconds >= drum.tick_seconds {
    decreases 16_000 - ticks
    invariant 0 <= ticks <= 16_000 and 0.0 <= @spare_seconds <= 61.0
    invariant (seconds_in(ticks) + @spare_seconds - start).abs() <= F64(ticks) * 1e-13
    invariant are_nearer(old @rows, @rows, ticks) and has_not_gone_back(old @rows, @rows)
    invariant every row, before in old @rows {
      if before.phase != :disturbed { @rows[row].phase != :disturbed }
    }

    @spare_seconds -= drum.tick_seconds
    for edit each in @rows { each.tick(@listing, edit clacks) }
    spec ticks += 1
  }

  @ticks = proof_only(Ticks { count: @ticks.count + ticks })
  clacks
}
