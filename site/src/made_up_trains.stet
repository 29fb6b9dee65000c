// A list of names has no times, so each name is carried by a made-up train, which gives it a slot.
// This file says when those trains leave, and moves each up the board with its name and its undo.
//
// Times are in minutes since 1970 on the visitor's clock, and trains are numbered from then too.
import ./departure { Departure, Destination, Destinations, Platform, Slot }
import ./row { Row, Spelling }

const minutes_apart = 5

// The trains leave a little unevenly, so that the times look real.
fn leaves_at(train: Int) -> Int { train * minutes_apart + (train * train).floor_mod(7) % 4 }

pub fn slot_of(train: Int) -> Slot {
  Slot {
    time: leaves_at(train).floor_mod(24 * 60),
    platform: Platform.numbered(1 + (train * 5).floor_mod(14)),
  }
}

// The first train that hasn't left. One stays on the board until its minute is over.
pub fn next_train(now: Int) -> Int {
  claim leaves_at(result - 1) < now <= leaves_at(result)

  train = now.floor_div(minutes_apart)
  if leaves_at(train) < now { train + 1 } else { train }
}

// Which trains are in the board's rows: `first` is in the top one, and the rest follow in order.
// They stay where they are while a timetable is up, and catch up when names come back.
pub type MadeUpTrains { pub readonly first: Int }
  // It was worked out from a minute, so the trains that follow it have numbers too.
  claim @first <= Int.max_value() / minutes_apart + 1

pub fn MadeUpTrains.new(now: Int) -> MadeUpTrains { MadeUpTrains { first: next_train(now) } }

// Gives the start of a list to the trains that are next.
pub fn MadeUpTrains.post_names(edit self, edit rows: List<Row>, names: Destinations, now: Int) {
  shown = List.filled_by(rows.size, number => names[number % names.size])
  @post(edit rows, shown, now)
}

// Once trains have left, the others move up with their names, and new ones come in at the bottom.
pub fn MadeUpTrains.move_up(edit self, edit rows: List<Row>, names: Destinations, now: Int) {
  claim @first == next_train(now)
  claim if @first == old @first { identical(rows, old rows) } else { have_trains(rows, @first) }
  claim have_followed_trains(old rows, rows, old @first, @first)

  next = next_train(now)
  if next == @first { return }

  var shown = rows[@count_gone(next, rows.size)..].filter_map(each => each.departure?.destination)
  while shown.size < rows.size { shown.push(newcomer(names, shown, next + shown.size)) }
  @post(edit rows, shown, now)
}

// Trains take turns through the list, and pass over a name that's on the board if they can.
fn newcomer(names: Destinations, shown: [Destination], train: Int) -> Destination {
  turn = train.floor_mod(names.size)
  in_turn = names[turn..] + names[..turn]
  in_turn.first_where(each => not shown.has(each)) else names[turn]
}

// Puts the trains that are next into the rows, with these names. Each brings its undo from the row
// that it was in, and what it last spelled too, since a touch on the way would make that its undo.
fn MadeUpTrains.post(edit self, edit rows: List<Row>, shown: [Destination], now: Int) {
  claim @first == next_train(now) and have_trains(rows, @first)
  claim have_followed_trains(old rows, rows, old @first, @first)

  next = next_train(now)
  brought = rows[@count_gone(next, rows.size)..].map(each => (each.last_spelled, each.undo))
  for number, edit each in rows {
    slot = slot_of(next + number)
    (last_spelled, undo) = brought.get(number) else (none, none)
    each.post(Departure { slot, destination: shown[number] })
    each.remember(
      last_spelled: remembered(each.last_spelled, last_spelled, slot),
      undo: remembered(each.undo, undo, slot),
    )
  }

  @first = next
}

// How many of the rows' trains have left by the time that `next` is first. If the clock has been
// put back then none has, and only their slots change.
fn MadeUpTrains.count_gone(self, next: Int, row_count: Int) -> Int {
  (next - @first).clamp(0, row_count)
}

// What a row remembers once a train has come into it. `had` is the row's own until now, and
// `brought` is from the row that the train has come from.
fn remembered(had: Spelling?, brought: Spelling?, slot: Slot) -> Spelling? {
  // A name comes along with its train, and takes the slot that the train has now.
  if brought is some(spelling) and spelling.is_made_up and spelling.departure is some(earlier) {
    return Spelling { ..spelling, departure: Departure { slot, destination: earlier.destination } }
  }

  // The row's own name has gone with the train that it had, but what it spelled from a timetable
  // stays.
  if had?.is_made_up == true { none } else { had }
}

// The rest of this file is for the claims, here and in board.stet. It says what the code above has
// to do, so keep the two apart, however alike they look.

// The row has a made-up train that leaves at this slot.
pub spec fn is_train(shown: Departure?, slot: Slot) -> Bool {
  shown is some(each) and each.slot == slot and each.remark == :on_time
}

// Any name that the row remembers is of the train that leaves at this slot.
pub spec fn remembers_only(each: Row, slot: Slot) -> Bool {
  (if each.undo is some(earlier) and earlier.is_made_up { is_train(earlier.departure, slot) })
    and if each.last_spelled is some(last) and last.is_made_up { is_train(last.departure, slot) }
}

// The rows have been given the trains from the one that has the number `first`.
spec fn have_trains(rows: [Row], first: Int) -> Bool {
  every number, each in rows {
    each.chosen_from is none
      and is_train(each.departure, slot_of(first + number))
      and remembers_only(each, slot_of(first + number))
  }
}

// The name that's remembered of a made-up train, if there is one.
pub spec fn old_name(remembered: Spelling?) -> Destination? {
  if remembered is some(each) and each.is_made_up { each.departure?.destination } else { none }
}

// The top row has gone from the train that has the number `first` to the one that has `next`. Those
// that are left are remembered as they were, and nothing is remembered of those that came in.
pub spec fn have_followed_trains(before: [Row], now: [Row], first: Int, next: Int) -> Bool {
  gone = max(0, next - first)
  every row in 0..now.size {
    if row + gone < now.size {
      old_name(now[row].undo) == old_name(before[row + gone].undo)
        and old_name(now[row].last_spelled) == old_name(before[row + gone].last_spelled)
    } else {
      old_name(now[row].undo) is none and old_name(now[row].last_spelled) is none
    }
  }
}
