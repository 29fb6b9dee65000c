// Which list the visitor has picked, and what they've typed. The browser remembers both.
import browser
import json { Json }
import router
import storage
import ./departure { Departures, Destinations }
import ./listing { Listing }
import ./routes { Route }
import ./typed_list { read_list }
import ./typed_timetable { read_timetable }

data Saved { route: Route = :trains, typed: Text = "" }
Saved is Json

// A list that came by a link is kept apart from the visitor's own, and is never saved over it.
pub type Source = route(Route) | timetable | shared(Destinations)

pub fn Source.label(self) -> Text {
  match self {
    :route(route) => route.label
    :timetable => "Timetable"
    :shared(_) => "Shared"
  }
}

live saved = storage.slot("lists", Saved {})

// These have slots of their own, so that nothing that saves the lists can save over them. That
// includes a window that has been open since before the page had timetables.
live saved_timetable = storage.slot("timetable", Text())
live is_timetable_picked = storage.slot("is_timetable_picked", false)

const usual_sources: List<Source> = Route.all.map(route => Source.route(route)) + [Source.timetable]

var linked = linked_list()

pub live sources = if @linked is some(shared) { [shared] + usual_sources } else { usual_sources }

// This starts from what was saved, but doesn't follow it, so another tab can't change this one's
// board.
pub var source = @linked else saved_source()

fn saved_source() -> Source {
  if @is_timetable_picked.value { :timetable } else { :route(@saved.value.route) }
}

// These do follow it, or an edit here would undo what has been typed in another tab.
pub live typed = @saved.value.typed
pub live timetable_text = @saved_timetable.value

pub live reading = read_list(@typed)
pub live timetable_reading = read_timetable(@timetable_text)

// It's none if the visitor's own list or timetable is picked, and has no good line yet.
pub live picked: Listing? = match @source {
  :route(:own) => Destinations.of(@reading.destinations).map(names => Listing.names(names))
  :route(route) => routes.built_in(route).map(names => Listing.names(names))
  :timetable => Departures.of(@timetable_reading.departures).map(all => Listing.timetable(all))
  :shared(destinations) => Listing.names(destinations)
}

pub fn at_opening() -> Listing { @picked else Listing.names(routes.trains) }

// The address has a link's names just while they're picked, so that a reload shows the same list.
pub fn pick(source: Source) {
  @source = source
  match source {
    :route(route) => @saved.change(it => it.route = route)
    :timetable => {}
    :shared(destinations) =>
      return router.replace("?to={destinations.map(each => each.name()).join(",")}")
  }

  @is_timetable_picked.set(source == :timetable)
  if router.query("to") is not none { router.replace("?") }
}

pub fn set_typed(text: Str) {
  @saved.set(Saved { route: :own, typed: text })
  @is_timetable_picked.set(false)
}

pub fn set_timetable(text: Str) {
  @saved_timetable.set(text)
  @is_timetable_picked.set(true)
}

pub fn add_to_own(destinations: Destinations) {
  @saved.change(it => it.typed = typed_list.extended(it.typed, destinations))
  pick(:route(:own))
}

// A link has the names with commas between them, since no flap has a comma.
pub fn link() -> Text {
  names = @reading.destinations.map(each => each.name().percent_encode()).join(",")
  "{window.location.origin}{window.location.pathname}?to={names}"
}

fn linked_list() -> Source? {
  lines = (try router.query("to")).replace(",", "\n")
  Source.shared(try Destinations.of(read_list(lines).destinations))
}
