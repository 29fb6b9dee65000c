// What's put on the board, and so what its rows choose from.
must only panic explicitly

import ./departure { Departure, Departures, Destinations }

// Names are shown at made-up times and platforms. A timetable is the visitor's, and has its own.
pub type Listing = names(Destinations) | timetable(Departures)

// What a row that has this departure may choose, in the order that settles ties.
pub fn Listing.options(self, current: Departure?) -> Departures {
  require self is :timetable(_) or current is not none  // Only a timetable leaves a row blank.

  claim if self is :timetable(departures) { result == departures }
  claim if self is :names(names) and current is some(kept) {
    result.size == names.size
      and every i, destination in names { result[i] == Departure { ..kept, destination } }
  }

  match self {
    :timetable(departures) => departures
    :names(names) => {
      kept = current else panic("a list of names left a row blank")
      names.map(destination => Departure { ..kept, destination })
    }
  }
}

// Whether a row may go from one to the other. Among names it keeps its time and its platform, and
// is never blank.
pub fn Listing.allows(self, wanted: Departure?, in_place_of: Departure?) -> Bool {
  shown = wanted else return self is :timetable(_)
  match self {
    :timetable(departures) => departures.has(shown)
    :names(names) => in_place_of is some(kept)
      and shown == Departure { ..kept, destination: shown.destination }
      and names.has(shown.destination)
  }
}
