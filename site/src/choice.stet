// How a disturbed row chooses where to go.
must only panic explicitly

import ./departure { Departure, Destination, Destinations, Service }
import ./flaps { Flap }

// What a row's drums show, and the service that it has to go back to.
pub data Start { shown: List<Flap>, service: Service } where shown.size == departure.width

// The flips that all the row's drums would make between them, to spell this destination.
pub fn Start.flips_to(self, destination: Destination) -> Int {
  spec wanted = Departure { service: @service, destination }.line()
  claim result
    == range_list(0, departure.width).sum(i => (wanted[i] - @shown[i]).floor_mod(flaps.count))

  flaps.total_flips(@shown, Departure { service: @service, destination }.line())
}

// No destination needs fewer flips than this one, and every earlier one needs more.
pub spec fn is_nearest(start: Start, destinations: [Destination], index: Int) -> Bool {
  0 <= index < destinations.size and every i, other in destinations {
    if i < index {
      start.flips_to(other) > start.flips_to(destinations[index])
    } else {
      start.flips_to(other) >= start.flips_to(destinations[index])
    }
  }
}

pub fn nearest(start: Start, destinations: Destinations) -> Size {
  claim is_nearest(start, destinations, result)

  var best: Size = 0, fewest = start.flips_to(destinations[0])
  for i in 1..destinations.size {
    invariant best < i and fewest == start.flips_to(destinations[best])

    // Nothing so far is nearer than the best.
    invariant every other in 0..i { start.flips_to(destinations[other]) >= fewest }

    // Nothing before the best is as near.
    invariant every earlier in 0..best { start.flips_to(destinations[earlier]) > fewest }

    flips = start.flips_to(destinations[i])
    if flips < fewest {
      best = i
      fewest = flips
    }
  }

  best
}

pub data Quote { destination: Destination, flips: Int }

// Every destination with its count, the nearest first. The sort keeps ties in the list's order.
pub fn ranking(start: Start, destinations: [Destination]) -> List<Quote> {
  claim result.size == destinations.size
  claim every quote in result { quote.flips == start.flips_to(quote.destination) }
  claim every i in 1..result.size { result[i - 1].flips <= result[i].flips }

  quotes =
    destinations.map(destination => Quote { destination, flips: start.flips_to(destination) })
  quotes.sorted_by(quote => quote.flips)
}
