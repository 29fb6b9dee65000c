// Reads the link that the page was opened by, just as if its lines had been typed.
import ./departure { Departures, Destinations }
import ./listing { Listing }
import ./typed_list { read_list }
import ./typed_timetable { read_timetable }

// What the address has after `to=` and after `timetable=`. A part that it lacks is empty.
pub data Link { to: Text, timetable: Text }

// There's no listing if no line is good, and then there are notes unless it has no lines at all.
pub data Reading { listing: Listing?, notes: List<Text> }

pub fn Link.read(self) -> Reading {
  names = read_list(@to.replace(",", "\n"))
  timetable = read_timetable(@timetable.replace(";", "\n"))
  var notes = names.notes.map(note => note.sentence())
  if Destinations.of(names.destinations) is some(destinations) {
    if not timetable.departures.is_empty() or not timetable.notes.is_empty() {
      notes.push("The link's timetable is left out, since it has names too.")
    }

    return Reading { listing: Listing.names(destinations), notes }
  }

  Reading {
    listing: Departures.of(timetable.departures).map(all => Listing.timetable(all)),
    notes: notes + timetable.notes.map(note => note.sentence()),
  }
}
