// What a row can say: a time, a destination and a platform.
must only panic explicitly

import ./flaps { Flap }

pub const time_width = 4
pub const name_width = 12
pub const platform_width = 2
pub const width = time_width + name_width + platform_width

pub type Column = Int where 0 <= it < width

// A name as the drums spell it, with blanks after it.
pub data Destination { letters: List<Flap> } where letters.size == name_width

pub type Destinations = List<Destination> where it.size > 0

pub fn Destination.padded(letters: [Flap]) -> Destination {
  Destination { letters: List.filled_by(name_width, i => letters.get(i) else flaps.blank) }
}

// For a name that's written in the source, all of whose characters are on the flaps.
pub fn Destination.named(name: Str) -> Destination {
  require name.size <= name_width

  Destination.padded(name.chars.list().map(c => flaps.of(c) else panic("no flap has {c}")))
}

pub fn Destination.name(self) -> Text { flaps.text(@letters).trim() }

pub type MinuteOfDay = Int where 0 <= it < 24 * 60

pub fn clock(time: MinuteOfDay) -> Text { "{(time / 60).zero_pad(2)}:{(time % 60).zero_pad(2)}" }

// A platform as its two drums spell it. A single character is on the right, and there may be none.
pub data Platform { left: Flap = flaps.blank, right: Flap = flaps.blank }
  where left == flaps.blank or right != flaps.blank

pub fn Platform.numbered(number: Int) -> Platform {
  require 1 <= number <= 99

  // The figures read back as the number.
  claim if number < 10 {
    result.left == flaps.blank and figure_on(result.right) == number
  } else {
    shows_number([result.left, result.right], number)
  }

  left = if number < 10 { flaps.blank } else { flaps.digit(number / 10) }
  Platform { left, right: flaps.digit(number % 10) }
}

pub fn Platform.name(self) -> Text { flaps.text([@left, @right]).trim() }

// When a departure leaves, and from where.
pub data Slot { time: MinuteOfDay, platform: Platform }

pub fn Slot.clock(self) -> Text { clock(@time) }

// In minutes.
pub type Delay = Int where 1 <= it <= 180

pub type Remark = on_time | late(Delay) | cancelled

pub data Departure { slot: Slot, destination: Destination, remark: Remark = :on_time }

pub type Departures = List<Departure> where it.size > 0

// Such as "09:45 PARIS NORD 4".
pub fn Departure.words(self) -> Text {
  "{@slot.clock()} {@destination.name()} {@slot.platform.name()}".trim()
}

// The flaps for 0 to 9 come after the blank and the 26 letters.
spec fn figure_on(flap: Flap) -> Int { flap - 27 }

spec fn shows_number(pair: [Flap], number: Int) -> Bool {
  figure_on(pair[0]) == number / 10 and figure_on(pair[1]) == number % 10
}

// The flap that each drum of the row has to show.
pub fn Departure.line(self) -> List<Flap> {
  claim result.size == width
  claim result[time_width..time_width + name_width] == @destination.letters

  // The figures read back as the time and the platform.
  claim shows_number(result[..2], @slot.time / 60)
  claim shows_number(result[2..time_width], @slot.time % 60)
  claim result[width - 2] == @slot.platform.left and result[width - 1] == @slot.platform.right

  Slot { time, platform } = @slot
  figures = [time / 600, time / 60 % 10, time % 60 / 10, time % 10].map(flaps.digit)
  figures + @destination.letters + [platform.left, platform.right]
}
