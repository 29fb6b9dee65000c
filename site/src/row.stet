// A row of drums. Once it's disturbed it coasts, chooses a destination, and hunts until it spells
// it.
must only panic explicitly

import ./choice { Start, is_nearest }
import ./departure { Column, Departure }
import ./drum { Drum }
import ./flaps { Flap }
import ./listing { Listing }

// A row waits for 0.6 seconds after it's touched, so that there's time to tap another of its drums.
const patience_ticks = 150

pub type Phase = disturbed | hunting | arrived

// What a hand can do to a drum.
pub type Touch = push | spin(speed: F64) | press(strain: F64) | lift(angle: F64) | let_go

// The sound of a flap landing.
pub data Clack { column: Int, speed: F64 }

// What a row has finished spelling. It has no departure if that was a blank. One that was spelled
// among names belongs to its made-up train, and a timetable's belongs to the row.
pub data Spelling { departure: Departure?, is_made_up: Bool }

pub type Row {
  pub readonly drums: List<Drum>,
  // What the row spells or is hunting for, or none for a blank. A disturbed row is about to replace
  // it.
  pub readonly departure: Departure?,
  pub readonly phase: Phase,
  // Where the drums were when the row chose its destination. It's none if that was posted.
  pub readonly chosen_from: Start? = none,
  // It's none until the row, or the made-up train that's in it, first arrives.
  pub readonly last_spelled: Spelling? = none,
  // What it last spelled before it was disturbed, until it's put back or has spelled that again.
  pub readonly undo: Spelling? = none,
  ticks_to_wait: Int = 0,
}
  claim @drums.size == departure.width and 0 <= @ticks_to_wait <= patience_ticks
  claim if @phase == :arrived { spells(@drums, @line()) }
  // Nothing that's done to a row turns a drum back, or makes it skip a flap.
  claim every method { has_only_advanced(old @drums, @drums) }
  // A disturbed row gets its destination from `tick`, and in no other way.
  claim every method except [tick] {
    if old @phase == :disturbed { @phase == :disturbed }
  }
  // However it's handled, it keeps its departure until it chooses or is given another.
  claim every method except [post, put_back, tick] { @departure == old @departure }
  // What it last spelled is what it had when it last arrived, and only time brings it there.
  claim if @phase == :arrived {
    @last_spelled is some(spelled) and spelled.departure == @departure
  }
  claim every method except [tick, remember] { @last_spelled == old @last_spelled }
  // Neither a new departure nor a draft makes an undo, or takes one away.
  claim every method except [touch, put_back, tick, remember] { @undo == old @undo }

spec fn has_only_advanced(before: [Drum], now: [Drum]) -> Bool {
  every i in 0..departure.width {
    now[i].flips == before[i].flips or now[i].flips == before[i].flips + 1
  }
}

spec fn flips_on_reaching(each: Drum, target: Flap) -> Int {
  each.flips + (target - each.top()).floor_mod(flaps.count)
}

fn spells(drums: [Drum], line: [Flap]) -> Bool {
  drums.size == line.size and every i in 0..line.size { drums[i].top() == line[i] }
}

// The row sets off for the departure from wherever its drums are.
pub fn Row.new(take drums: List<Drum>, take first: Departure?) -> Row {
  require drums.size == departure.width

  claim result.last_spelled is none and result.undo is none

  Row { drums, departure: first, phase: :hunting }
}

// The flap that each drum has to show.
pub fn Row.line(self) -> List<Flap> {
  claim result.size == departure.width
  claim if @departure is some(shown) { result == shown.line() }
  claim if @departure is none { result.all(flap => flap == flaps.blank) }

  @departure?.line() else List.filled(departure.width, flaps.blank)
}

pub fn Row.start(self) -> Start {
  claim every i, each in @drums { result.shown[i] == each.top() }

  Start { shown: @drums.map(each => each.top()) }
}

// Its departure is the nearest that this listing offers, to where its drums were when it chose.
pub spec fn Row.has_chosen_among(self, listing: Listing) -> Bool {
  @chosen_from is some(start)
    and @departure is some(taken)
    and any i, chosen in listing.options(taken) {
      taken == chosen and is_nearest(start, listing.options(taken), i)
    }
}

pub fn Row.flips_to_go(self) -> Int { flaps.total_flips(@start().shown, @line()) }

pub fn Row.is_held(self) -> Bool {
  claim result == any each in @drums { each.grip is :pressing | :lifting }

  @drums.any(each => each.grip != :free)
}

// If it's left alone, it will be spelling a destination after this many ticks.
pub spec fn Row.arrives_within(self, ticks: Int) -> Bool {
  not @is_held() and match @phase {
    :disturbed => @slows_within(ticks - 1 - drum.longest_hunt)
    :hunting => ticks >= 1 and every i, flap in @line() { @drums[i].ticks_to_reach(flap) <= ticks }
    :arrived => true
  }
}

spec fn Row.slows_within(self, ticks: Int) -> Bool {
  @ticks_to_wait <= ticks and every each in @drums { each.ticks_to_slow() <= ticks }
}

pub fn Row.is_at_rest(self) -> Bool {
  // At rest, the two halves of every character match, and they spell the row's departure.
  claim if result {
    every i, flap in @line() { @drums[i].top() == flap and @drums[i].bottom() == flap }
  }

  // A row that has arrived is at rest just when nothing in it is held, bent or moving.
  claim result
    == (@phase == :arrived and every each in @drums {
      each.loose.size == 0
        and each.grip == :free
        and each.pushes == 0
        and each.speed == 0.0
        and each.strain == 0.0
    })

  @phase == :arrived and @drums.all(each => each.is_still())
}

pub fn Row.touch(edit self, column: Column, touch: Touch) {
  claim @phase == :disturbed and @ticks_to_wait == patience_ticks
  claim every i, each in @drums { i == column or identical(each, (old @drums)[i]) }
  claim if touch == :let_go { @drums[column].grip == :free }
  claim @undo == old @last_spelled

  @phase = :disturbed
  @undo = @last_spelled
  @ticks_to_wait = patience_ticks
  edit touched = @drums[column]
  match touch {
    :push => touched.push()
    :spin(speed) => touched.spin(speed)
    :press(strain) => touched.press(strain)
    :lift(angle) => touched.lift(angle)
    :let_go => touched.let_go()
  }
}

// A draft stirs a flap, but doesn't disturb the row.
pub fn Row.flutter(edit self, column: Column, speed: F64) {
  claim @phase == old @phase and @departure == old @departure
  claim every i, each in @drums { each.flips == (old @drums)[i].flips }

  @drums[column].flutter(speed)
}

// The station gives the row a departure. A disturbed row still makes its own choice, which among
// names is at this time and platform.
pub fn Row.post(edit self, take posted: Departure?) {
  claim @departure == old posted and @chosen_from is none

  @departure = posted
  @chosen_from = none
  if @phase == :arrived { @phase = :hunting }
}

// Replaces what the row remembers, as when a made-up train comes into it. A row that has arrived
// has to remember what it's showing, so it's given its departure first.
pub fn Row.remember(edit self, take last_spelled: Spelling?, take undo: Spelling?) {
  require @phase != :arrived

  @last_spelled = last_spelled
  @undo = undo
}

// A disturbed row has to make its choice first. And the list may have changed since, so that what
// it spelled has no place on the board.
pub fn Row.can_put_back(self, listing: Listing) -> Bool {
  earlier = @undo else return false
  @phase != :disturbed
    and earlier.departure != @departure
    and listing.allows(earlier.departure, in_place_of: @departure)
}

// Gives the row what it last spelled before it was disturbed, if it can have that.
pub fn Row.put_back(edit self, listing: Listing) {
  if @can_put_back(listing) and @undo.take() is some(earlier) { @post(earlier.departure) }
}

// Lets one tick go by, and adds the flaps that landed to `clacks`.
pub fn Row.tick(edit self, listing: Listing, edit clacks: List<Clack>) {
  require listing is :timetable(_) or @departure is not none

  // Whichever name it chooses, it keeps its time and its platform.
  claim if listing is :names(_) { @departure?.slot == (old @departure)?.slot }

  // A disturbed row chooses the nearest destination to where its drums are at that moment.
  claim if old @phase == :disturbed and @phase != :disturbed {
    @chosen_from == some(@start()) and @has_chosen_among(listing)
  } else {
    @chosen_from == old @chosen_from and @departure == old @departure
  }

  // It never starts up under someone's finger.
  claim if old @phase == :disturbed and old @is_held() { @phase == :disturbed }

  // Nor while a drum is turning fast or has a push to come. But once none is, it waits no longer.
  claim if old @phase == :disturbed {
    (@phase != :disturbed)
      == (old @ticks_to_wait == 0 and every each in old @drums {
        each.grip == :free and each.pushes == 0 and each.speed < 5.0
      })
  }

  // Every tick takes it one tick nearer to spelling a destination.
  claim every ticks: Int {
    if (old self).arrives_within(ticks) { @arrives_within(ticks - 1) }
  }

  // It keeps to its choice, and a drum that has reached its letter stays there.
  claim if old @phase != :disturbed {
    @departure == old @departure and every i, flap in @line() {
      if (old @drums)[i].top() == flap { @drums[i].flips == (old @drums)[i].flips }
    }
  }

  // Each flip that it then makes is one of those that it counted, so it makes no more than the
  // fewest.
  claim if old @phase != :disturbed {
    every i, flap in @line() {
      flips_on_reaching(@drums[i], flap) == flips_on_reaching((old @drums)[i], flap)
    }
  }

  // It remembers only what it finishes, and time takes its undo only when it has spelled that
  // again.
  claim if old @phase == :hunting and @phase == :arrived {
    @last_spelled == Spelling { departure: @departure, is_made_up: listing is :names(_) }
      and @undo
        == if old @undo is some(earlier) and earlier.departure == @departure {
          none
        } else {
          old @undo
        }
  } else {
    @last_spelled == old @last_spelled and @undo == old @undo
  }

  // At rest it stays just as it is, so the page can stop asking for frames.
  claim if old @is_at_rest() { @is_at_rest() and identical(@drums, old @drums) }

  if @phase == :disturbed and @ticks_to_wait == 0 and @drums.all(each => each.is_slow()) {
    start = @start()
    options = listing.options(@departure)
    @departure = options[choice.nearest(start, options)]
    @chosen_from = start
    @phase = :hunting
    return
  }

  @ticks_to_wait = max(0, @ticks_to_wait - 1)
  line = @line()
  turn(edit @drums, line, @phase != :disturbed, edit clacks)
  if @phase == :hunting and spells(@drums, line) {
    @phase = :arrived
    @last_spelled = Spelling { departure: @departure, is_made_up: listing is :names(_) }
    if @undo is some(earlier) and earlier.departure == @departure { @undo = none }
  }
}

fn turn(edit drums: List<Drum>, line: [Flap], is_motor_on: Bool, edit clacks: List<Clack>) {
  require drums.size == line.size

  for column in 0..line.size {
    speed = drums[column].tick(if is_motor_on { line[column] } else { none })
    if speed > 0.0 { clacks.push(Clack { column, speed }) }
  }
}
