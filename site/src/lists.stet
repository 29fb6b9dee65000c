// Which list this window has picked, and what that gives the board.
import ./departure { Departures, Destinations }
import ./links { Link }
import ./listing { Listing }
import ./routes { Route }
import ./saved_lists { Tab }
import ./typed_list { read_list }
import ./typed_timetable { read_timetable }

// What came by a link is kept apart from the visitor's own, and is never saved over it.
pub type Source = usual(Tab) | shared(Listing)

pub fn Source.label(self) -> Text {
  match self {
    :usual(:route(route)) => route.label
    :usual(:timetable) => "Timetable"
    :shared(_) => "Shared"
  }
}

const usual_tabs: List<Tab> = Route.all.map(route => Tab.route(route)) + [Tab.timetable]
const usual_sources: List<Source> = usual_tabs.map(tab => Source.usual(tab))

var opened = Link.in_address()
pub live link_reading = @opened.read()
live linked = @link_reading.listing.map(listing => Source.shared(listing))

pub live sources = if @linked is some(shared) { [shared] + usual_sources } else { usual_sources }

// This starts from what was saved, but doesn't follow it, so another window can't change this one's
// board.
pub var source = @linked else Source.usual(saved_lists.picked_tab())

// These do follow it, or an edit here would undo what has been typed in another window.
pub live names_reading = read_list(saved_lists.names_text)
pub live timetable_reading = read_timetable(saved_lists.timetable_text)

// The remarks that the link that was just added has, and the visitor's timetable doesn't.
pub var remark_notes: List<Text> = []

// It's none if the visitor's own list or timetable is picked, and has no good line yet.
pub live picked: Listing? = match @source {
  :usual(:route(:own)) =>
    Destinations.of(@names_reading.destinations).map(all => Listing.names(all))
  :usual(:route(route)) => routes.built_in(route).map(all => Listing.names(all))
  :usual(:timetable) =>
    Departures.of(@timetable_reading.departures).map(all => Listing.timetable(all))
  :shared(listing) => listing
}

pub fn at_opening() -> Listing { @picked else Listing.names(routes.trains) }

// The address has what a link brought just while that's picked, so that a reload shows the same.
pub fn pick(source: Source) {
  @source = source
  match source {
    :usual(tab) => {
      saved_lists.pick(tab)
      links.remove_from_address()
    }
    :shared(_) => @opened.put_in_address()
  }
}

pub fn add_to_own(listing: Listing) {
  match listing {
    :names(names) => {
      saved_lists.add_names(names)
      pick(:usual(:route(:own)))
    }
    :timetable(departures) => {
      saved_lists.add_departures(departures)
      pick(:usual(:timetable))
      show_remark_notes(typed_timetable.remark_notes(saved_lists.timetable_text, departures))
    }
  }
}

// They stay until the timetable is edited or another tab is picked.
action show_remark_notes(take notes: List<Text>) {
  restart if running

  @remark_notes = notes
  edits = saved_lists.timetable_edits
  await until saved_lists.timetable_edits != edits or @source != :usual(:timetable)
  @remark_notes = []
}
