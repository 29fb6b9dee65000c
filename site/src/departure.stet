// What a row can say: a time, a destination and a platform.
import ./flaps { Flap }

pub const time_width = 4
pub const name_width = 12
pub const platform_width = 2
pub const width = time_width + name_width + platform_width

pub type Column = Int where 0 <= it < width

// A name as the drums spell it, with blanks after it.
pub data Destination { letters: List<Flap> } where letters.size == name_width

pub type Destinations = List<Destination> where it.size > 0

pub fn Destination.padded(letters: [Flap]) -> Destination {
  Destination { letters: List.filled_by(name_width, i => letters.get(i) else flaps.blank) }
}

// For a name that's written in the source, all of whose characters are on the flaps.
pub fn Destination.named(name: Str) -> Destination {
  require name.size <= name_width

  Destination.padded(name.chars.list().map(c => flaps.of(c) else panic("no flap has {c}")))
}

pub fn Destination.name(self) -> Text { flaps.text(@letters).trim() }

pub type MinuteOfDay = Int where 0 <= it < 24 * 60
pub type Platform = Int where 1 <= it <= 99

pub data Service { time: MinuteOfDay, platform: Platform }

pub fn Service.clock(self) -> Text { "{(@time / 60).zero_pad(2)}:{(@time % 60).zero_pad(2)}" }

pub data Departure { service: Service, destination: Destination }

// The flap that each drum of the row has to show.
pub fn Departure.line(self) -> List<Flap> {
  claim result.size == width

  Service { time, platform } = @service
  clock = [time / 600, time / 60 % 10, time % 60 / 10, time % 10].map(flaps.digit)
  tens = if platform < 10 { flaps.blank } else { flaps.digit(platform / 10) }
  clock + @destination.letters + [tens, flaps.digit(platform % 10)]
}
