// A timetable, which is typed or comes by a link, and repeats daily. `now` is in minutes since 1970
// on the visitor's clock.
must only panic explicitly

import ./departure { Departure, MinuteOfDay }

const day = 24 * 60
const boarding_minutes = 5

fn delay(of: Departure) -> Int {
  if of.remark is :late(minutes) { minutes } else { 0 }
}

fn leaves_at(leaving: Departure) -> MinuteOfDay { (leaving.slot.time + delay(leaving)) % day }

// It's 0 all through the minute that the departure leaves, and then counts down to tomorrow's.
pub fn minutes_until(leaving: Departure, now: Int) -> MinuteOfDay {
  spec time = leaving.slot.time
  claim (now + result).floor_mod(day)
    == if leaving.remark is :late(minutes) { (time + minutes) % day } else { time }

  (leaves_at(leaving) - now.floor_mod(day)).floor_mod(day)
}

// The departure at the place `first` leaves sooner, or leaves with the other and was typed before
// it.
spec fn is_ahead(departures: [Departure], now: Int, first: Int, second: Int) -> Bool {
  (a, b) = (minutes_until(departures[first], now), minutes_until(departures[second], now))
  a < b or (a == b and first < second)
}

// Each departure's place in the timetable, in the order that they leave.
fn leaving_order(departures: [Departure], now: Int) -> List<Int> {
  claim is_permutation(result, range_list(0, departures.size))
  claim every later in 0..result.size {
    every sooner in 0..later { is_ahead(departures, now, result[sooner], result[later]) }
  }

  places = List.filled_by(departures.size, place => Int(place))
  places.sorted_by(place => (minutes_until(departures[place], now), place))
}

pub fn next_to_leave(departures: [Departure], now: Int, count: Size) -> List<Departure> {
  claim result.size == min(count, departures.size)
  claim every i, each in result { each == departures[leaving_order(departures, now)[i]] }

  leaving_order(departures, now)[..min(count, departures.size)].map(place => departures[place])
}

pub type Status = cancelled | boarding | expected(MinuteOfDay) | on_time

pub fn status(leaving: Departure, now: Int) -> Status {
  // Nobody is called to a cancelled departure, or told that a late one is on time.
  claim (result == :cancelled) == (leaving.remark == :cancelled)
  claim if result == :on_time { leaving.remark == :on_time }

  claim (result == :boarding) == (leaving.remark != :cancelled and minutes_until(leaving, now) <= 5)
  claim if result is :expected(time) {
    leaving.remark is :late(minutes) and time == (leaving.slot.time + minutes) % day
  }

  if leaving.remark == :cancelled { return :cancelled }
  if minutes_until(leaving, now) <= boarding_minutes { return :boarding }
  if leaving.remark == :on_time { :on_time } else { :expected(leaves_at(leaving)) }
}
