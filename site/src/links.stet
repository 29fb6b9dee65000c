// A link carries a list of names or a timetable in the page's address. This file writes links,
// reads them, and limits their length.
import browser
import router
import ./departure { Departure, Departures, Destinations }
import ./listing { Listing }
import ./typed_list { read_list }
import ./typed_timetable { read_timetable }

// Each kind of link has its lines in one parameter. No flap has either separator.
table Kind  | parameter: Str | separator: Str {
  names     | "to"           | ","
  timetable | "timetable"    | ";"
}

// A host may refuse an address with more characters than this.
const longest_link = 8000

// What a timetable's line doesn't need to have escaped.
const plain_in_line = ascii_set_where(c => c is 'A'..='Z' | 'a'..='z' | '0'..='9' | '-' | ':' | ',')

// The whole address of a link to a listing, or none if that's too long to share.
pub fn address_of(listing: Listing) -> Text? {
  (kind, lines) = match listing {
    :names(names) => (Kind.names, names.map(each => each.name().percent_encode()))
    :timetable(departures) => (Kind.timetable, departures.map(escaped_line))
  }

  query = "{kind.parameter}={lines.join(kind.separator)}"
  address = "{window.location.origin}{window.location.pathname}?{query}"
  if address.char_count() <= longest_link { address } else { none }
}

fn escaped_line(leaving: Departure) -> Text {
  typed_timetable.written(leaving, comma: ",").percent_encode(keep: plain_in_line)
}

// The link that the page was opened by, with every line that it came with, good or bad.
pub type Link { parameters: Map<Kind, Text> }

// There's no listing if no line is good, and then there are notes unless it has no lines at all.
pub data Reading { listing: Listing?, notes: List<Text> }

pub fn Link.in_address() -> Link {
  var parameters = Map<Kind, Text>()
  for kind in Kind.all {
    if router.query(kind.parameter) is some(lines) and not lines.is_empty() {
      parameters[kind] = lines
    }
  }

  Link { parameters }
}

fn Link.as_typed(self, kind: Kind) -> Text {
  @parameters.get(kind)?.replace(kind.separator, "\n") else ""
}

// Reads its lines just as if they had been typed.
pub fn Link.read(self) -> Reading {
  names = read_list(@as_typed(:names))
  timetable = read_timetable(@as_typed(:timetable))
  var notes = names.notes.map(note => note.sentence())
  if Destinations.of(names.destinations) is some(destinations) {
    if not timetable.departures.is_empty() or not timetable.notes.is_empty() {
      notes.push("The link's timetable is left out, since it has names too.")
    }

    return Reading { listing: Listing.names(destinations), notes }
  }

  Reading {
    listing: Departures.of(timetable.departures).map(all => Listing.timetable(all)),
    notes: notes + timetable.notes.map(note => note.sentence()),
  }
}

// This escapes no more than a copied link does, or the address could outgrow the limit.
const plain_as_opened = ascii_set_where(
  c => plain_in_line.has(c) or c == '.' or Kind.all.any(kind => kind.separator.has(c))
)

// The bad lines go back too, so that a reload gives the same notes.
pub fn Link.put_in_address(self) {
  parts = @parameters.map(
    (kind, lines) => "{kind.parameter}={lines.percent_encode(keep: plain_as_opened)}"
  )
  router.replace(safe_href("?{parts.join("&")}") else panic("an escaped query is always safe"))
}

pub fn remove_from_address() {
  if Kind.all.any(kind => router.query(kind.parameter) is not none) { router.replace("?") }
}
