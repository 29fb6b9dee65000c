// How a disturbed row chooses where to go.
must only panic explicitly

import ./departure { Departure, Departures }
import ./flaps { Flap }

// What a row's drums show.
pub data Start { shown: List<Flap> } where shown.size == departure.width

// The flips that all the row's drums would make between them, to spell this departure.
pub fn Start.flips_to(self, option: Departure) -> Int {
  spec wanted = option.line()
  claim result
    == range_list(0, departure.width).sum(i => (wanted[i] - @shown[i]).floor_mod(flaps.count))

  flaps.total_flips(@shown, option.line())
}

// No option needs fewer flips than this one, and every earlier one needs more.
pub spec fn is_nearest(start: Start, options: [Departure], index: Int) -> Bool {
  0 <= index < options.size and every i, other in options {
    if i < index {
      start.flips_to(other) > start.flips_to(options[index])
    } else {
      start.flips_to(other) >= start.flips_to(options[index])
    }
  }
}

pub fn nearest(start: Start, options: Departures) -> Size {
  claim is_nearest(start, options, result)

  var best: Size = 0, fewest = start.flips_to(options[0])
  for i in 1..options.size {
    invariant best < i and fewest == start.flips_to(options[best])

    // Nothing so far is nearer than the best.
    invariant every other in 0..i { start.flips_to(options[other]) >= fewest }

    // Nothing before the best is as near.
    invariant every earlier in 0..best { start.flips_to(options[earlier]) > fewest }

    flips = start.flips_to(options[i])
    if flips < fewest {
      best = i
      fewest = flips
    }
  }

  best
}

pub data Quote { option: Departure, flips: Int }

// Every option with its count, the nearest first. The sort keeps ties in the list's order.
pub fn ranking(start: Start, options: [Departure]) -> List<Quote> {
  claim result.size == options.size
  claim every quote in result { quote.flips == start.flips_to(quote.option) }
  claim every i in 1..result.size { result[i - 1].flips <= result[i].flips }

  quotes = options.map(option => Quote { option, flips: start.flips_to(option) })
  quotes.sorted_by(quote => quote.flips)
}
