// Which list the visitor has picked, and what they've typed. The browser remembers both.
import json { Json }
import storage
import ./departure { Departures, Destinations }
import ./links { Link }
import ./listing { Listing }
import ./routes { Route }
import ./typed_list { read_list }
import ./typed_timetable { read_timetable }

data Saved { route: Route = :trains, typed: Text = "" }
Saved is Json

// What came by a link is kept apart from the visitor's own, and is never saved over it.
pub type Source = route(Route) | timetable | shared(Listing)

pub fn Source.label(self) -> Text {
  match self {
    :route(route) => route.label
    :timetable => "Timetable"
    :shared(_) => "Shared"
  }
}

live saved = storage.slot("lists", Saved {})

// These have slots of their own, so that nothing that saves the lists can save over them. That
// includes a window that has been open since before the page had timetables.
live saved_timetable = storage.slot("timetable", Text(), on.outside_change: @remark_notes = [])
live is_timetable_picked = storage.slot("is_timetable_picked", false)

const usual_sources: List<Source> = Route.all.map(route => Source.route(route)) + [Source.timetable]

var opened = Link.in_address()
pub live link_reading = @opened.read()
live linked = @link_reading.listing.map(listing => Source.shared(listing))

pub live sources = if @linked is some(shared) { [shared] + usual_sources } else { usual_sources }

// This starts from what was saved, but doesn't follow it, so another tab can't change this one's
// board.
pub var source = @linked else saved_source()

fn saved_source() -> Source {
  if @is_timetable_picked.value { :timetable } else { :route(@saved.value.route) }
}

// These do follow it, or an edit here would undo what has been typed in another tab.
pub live typed = @saved.value.typed
pub live timetable_text = @saved_timetable.value

// The remarks that the link that was just added has, and the visitor's timetable doesn't.
pub var remark_notes: List<Text> = []

pub live reading = read_list(@typed)
pub live timetable_reading = read_timetable(@timetable_text)

// It's none if the visitor's own list or timetable is picked, and has no good line yet.
pub live picked: Listing? = match @source {
  :route(:own) => Destinations.of(@reading.destinations).map(names => Listing.names(names))
  :route(route) => routes.built_in(route).map(names => Listing.names(names))
  :timetable => Departures.of(@timetable_reading.departures).map(all => Listing.timetable(all))
  :shared(listing) => listing
}

pub fn at_opening() -> Listing { @picked else Listing.names(routes.trains) }

// The address has what a link brought just while that's picked, so that a reload shows the same.
pub fn pick(source: Source) {
  if source != @source { @remark_notes = [] }
  @source = source
  match source {
    :route(route) => @saved.change(it => it.route = route)
    :timetable => {}
    :shared(_) => return @opened.put_in_address()
  }

  @is_timetable_picked.set(source == :timetable)
  links.remove_from_address()
}

pub fn set_typed(text: Str) {
  @saved.set(Saved { route: :own, typed: text })
  @is_timetable_picked.set(false)
}

pub fn set_timetable(text: Str) {
  @remark_notes = []
  @saved_timetable.set(text)
  @is_timetable_picked.set(true)
}

pub fn add_to_own(listing: Listing) {
  match listing {
    :names(names) => {
      @saved.change(it => it.typed = typed_list.extended(it.typed, names))
      pick(:route(:own))
    }
    :timetable(departures) => {
      @saved_timetable.change(it => it = typed_timetable.extended(it, departures))
      pick(:timetable)
      @remark_notes = typed_timetable.remark_notes(@timetable_text, departures)
    }
  }
}
