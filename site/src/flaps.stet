// The order of the flaps on a drum, and how many flips it takes to get from one to another.
must only panic explicitly

// Every drum carries these characters, in this order.
pub const characters = " ABCDEFGHIJKLMNOPQRSTUVWXYZ0123456789.-'"
pub const count = 40

// A place in that order.
pub type Flap = Int where 0 <= it < count

pub const blank: Flap = 0

pub fn of(character: Char) -> Flap? { Flap.of(try characters.find(try u8.of(Int(character)))) }

pub fn digit(value: Int) -> Flap {
  require 0 <= value <= 9

  27 + value
}

pub fn text(line: [Flap]) -> Text { line.map(flap => "{Char(characters[flap])}").join("") }

// The flap that comes this many places later, or earlier if the number is negative.
pub fn after(flap: Flap, places: Int) -> Flap {
  claim result == (flap + places).floor_mod(count)

  (flap + places.floor_mod(count)) % count
}

// A drum can't turn back, so the letter just behind it is 39 flips away.
pub fn flips_between(from: Flap, to: Flap) -> Flap {
  claim after(from, result) == to
  claim every fewer in 0..result { after(from, fewer) != to }

  if to >= from { to - from } else { to - from + count }
}

// The flips that a line of drums needs in all, to go from showing one thing to showing another.
pub fn total_flips(shown: [Flap], wanted: [Flap]) -> Int {
  require shown.size == wanted.size
  claim result == range_list(0, shown.size).sum(i => (wanted[i] - shown[i]).floor_mod(count))

  var total = 0
  for i in 0..shown.size { total += flips_between(shown[i], wanted[i]) }
  total
}
