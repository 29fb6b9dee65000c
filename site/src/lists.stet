// Which list the visitor has picked, and what they've typed. The browser remembers both.
import browser
import json { Json }
import router
import storage
import ./departure { Destinations }
import ./routes { Route }
import ./typed_list { read_list }

data Saved { route: Route = :trains, typed: Text = "" }
Saved is Json

live saved = storage.slot("lists", Saved {})

// This starts from what was saved, but doesn't follow it, so another tab can't change this one's
// board.
pub var route = if linked_list() is none { @saved.value.route } else { Route.own }
var linked = linked_list()

// This does follow it, or an edit here would undo what has been typed in another tab.
pub live typed = @linked else @saved.value.typed

pub live reading = read_list(@typed)

// It's none if the visitor's own list is picked, and has no names yet.
pub fn picked() -> Destinations? {
  if @route == :own { Destinations.of(@reading.destinations) } else { routes.built_in(@route) }
}

pub fn at_opening() -> Destinations { picked() else routes.trains }

pub fn pick(route: Route) {
  @route = route
  @saved.change(it => it.route = route)
  forget_link()
}

pub fn set_typed(text: Str) {
  @linked = none
  @saved.set(Saved { route: :own, typed: text })
  forget_link()
}

// A link has the names with commas between them, since no flap has a comma.
pub fn link() -> Text {
  names = @reading.destinations.map(each => each.name().percent_encode()).join(",")
  "{window.location.origin}{window.location.pathname}?to={names}"
}

// A friend's list is shown, but doesn't replace the saved one unless it's edited.
fn linked_list() -> Text? {
  lines = (try router.query("to")).replace(",", "\n")
  if read_list(lines).destinations.is_empty() { none } else { lines }
}

// Otherwise a reload would bring the link's list back, in place of what has been picked since.
fn forget_link() {
  if router.query("to") is not none { router.replace("?") }
}
