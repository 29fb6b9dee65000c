// Which list the visitor has picked, and what they've typed. The browser remembers both.
import browser
import json { Json }
import router
import storage
import ./departure { Destinations }
import ./routes { Route }
import ./typed_list { read_list }

data Saved { route: Route = :trains, typed: Text = "" }
Saved is Json

// A list that came by a link is kept apart from the visitor's own, and is never saved over it.
pub type Source = route(Route) | shared(Destinations)

pub fn Source.label(self) -> Text {
  match self {
    :route(route) => route.label
    :shared(_) => "Shared"
  }
}

live saved = storage.slot("lists", Saved {})

const every_route: List<Source> = Route.all.map(route => Source.route(route))

var linked = linked_list()

pub live sources = if @linked is some(shared) { [shared] + every_route } else { every_route }

// This starts from what was saved, but doesn't follow it, so another tab can't change this one's
// board.
pub var source = @linked else Source.route(@saved.value.route)

// This does follow it, or an edit here would undo what has been typed in another tab.
pub live typed = @saved.value.typed

pub live reading = read_list(@typed)

// It's none if the visitor's own list is picked, and has no names yet.
pub fn picked() -> Destinations? {
  match @source {
    :route(:own) => Destinations.of(@reading.destinations)
    :route(route) => routes.built_in(route)
    :shared(destinations) => destinations
  }
}

pub fn at_opening() -> Destinations { picked() else routes.trains }

// The address has a link's names just while they're picked, so that a reload shows the same list.
pub fn pick(source: Source) {
  @source = source
  match source {
    :route(route) => {
      @saved.change(it => it.route = route)
      if router.query("to") is not none { router.replace("?") }
    }
    :shared(destinations) => router.replace("?to={destinations.map(each => each.name()).join(",")}")
  }
}

pub fn set_typed(text: Str) { @saved.set(Saved { route: :own, typed: text }) }

pub fn add_to_own(destinations: Destinations) {
  @saved.change(it => it.typed = typed_list.extended(it.typed, destinations))
  pick(:route(:own))
}

// A link has the names with commas between them, since no flap has a comma.
pub fn link() -> Text {
  names = @reading.destinations.map(each => each.name().percent_encode()).join(",")
  "{window.location.origin}{window.location.pathname}?to={names}"
}

fn linked_list() -> Source? {
  lines = (try router.query("to")).replace(",", "\n")
  Source.shared(try Destinations.of(read_list(lines).destinations))
}
