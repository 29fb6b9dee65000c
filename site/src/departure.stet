// What a row can say: a time, a destination and a platform.
must only panic explicitly

import ./flaps { Flap }

pub const time_width = 4
pub const name_width = 12
pub const platform_width = 2
pub const width = time_width + name_width + platform_width

pub type Column = Int where 0 <= it < width

// A name as the drums spell it, with blanks after it.
pub data Destination { letters: List<Flap> } where letters.size == name_width

pub type Destinations = List<Destination> where it.size > 0

pub fn Destination.padded(letters: [Flap]) -> Destination {
  Destination { letters: List.filled_by(name_width, i => letters.get(i) else flaps.blank) }
}

// For a name that's written in the source, all of whose characters are on the flaps.
pub fn Destination.named(name: Str) -> Destination {
  require name.size <= name_width

  Destination.padded(name.chars.list().map(c => flaps.of(c) else panic("no flap has {c}")))
}

pub fn Destination.name(self) -> Text { flaps.text(@letters).trim() }

pub type MinuteOfDay = Int where 0 <= it < 24 * 60
pub type Platform = Int where 1 <= it <= 99

pub data Service { time: MinuteOfDay, platform: Platform }

pub fn Service.clock(self) -> Text { "{(@time / 60).zero_pad(2)}:{(@time % 60).zero_pad(2)}" }

pub data Departure { service: Service, destination: Destination }

// The flaps for 0 to 9 come after the blank and the 26 letters.
spec fn figure_on(flap: Flap) -> Int { flap - 27 }

spec fn shows_number(pair: [Flap], number: Int) -> Bool {
  figure_on(pair[0]) == number / 10 and figure_on(pair[1]) == number % 10
}

// The flap that each drum of the row has to show.
pub fn Departure.line(self) -> List<Flap> {
  claim result.size == width
  claim result[time_width..time_width + name_width] == @destination.letters

  // The figures read back as the time and the platform.
  claim shows_number(result[..2], @service.time / 60)
  claim shows_number(result[2..time_width], @service.time % 60)
  claim if @service.platform < 10 {
    result[width - 2] == flaps.blank and figure_on(result[width - 1]) == @service.platform
  } else {
    shows_number(result[width - 2..], @service.platform)
  }

  Service { time, platform } = @service
  clock = [time / 600, time / 60 % 10, time % 60 / 10, time % 10].map(flaps.digit)
  tens = if platform < 10 { flaps.blank } else { flaps.digit(platform / 10) }
  clock + @destination.letters + [tens, flaps.digit(platform % 10)]
}
