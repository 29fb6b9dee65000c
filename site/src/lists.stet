// Which list the visitor has picked, and what they've typed. The browser remembers both.
import json { Json }
import storage
import ./departure { Destinations }
import ./routes { Route }
import ./typed_list { read_list }

data Saved { route: Route = :trains, typed: Text = "" }
Saved is Json

live saved = storage.slot("lists", Saved {})

// These start from what was saved, but don't follow it, so another tab can't change this one's
// board.
pub var route = @saved.value.route
pub var typed = @saved.value.typed

pub live reading = read_list(@typed)

// It's none if the visitor's own list is picked, and has no names yet.
pub fn picked() -> Destinations? {
  if @route == :own { Destinations.of(@reading.destinations) } else { routes.built_in(@route) }
}

pub fn at_opening() -> Destinations { picked() else routes.trains }

pub fn pick(route: Route) {
  @route = route
  @saved.change(it => it.route = route)
}

pub fn set_typed(text: Str) {
  @typed = text
  @saved.change(it => it.typed = copy text)
}
