// What the browser remembers of the lists: the tab that was picked, and what's typed in the two
// fields. Every window that has the page open shares these.
import json { Json }
import storage
import ./departure { Departure, Destination }
import ./routes { Route }
import ./typed_list
import ./typed_timetable

// A tab that the page always has, and so can open with.
pub type Tab = route(Route) | timetable

data Saved { route: Route = :trains, typed: Text = "" }
Saved is Json

live lists = storage.slot("lists", Saved {})

// These have keys of their own, so that nothing that saves the lists can save over them. That
// includes a window that has been open since before the page had timetables.
live timetable = storage.slot("timetable", Text(), on.outside_change: @timetable_edits += 1)
live is_timetable_picked = storage.slot("is_timetable_picked", false)

pub live names_text = @lists.value.typed
pub live timetable_text = @timetable.value

// This goes up whenever the timetable is edited, in this window or another.
pub var timetable_edits = 0

pub fn picked_tab() -> Tab {
  if @is_timetable_picked.value { :timetable } else { :route(@lists.value.route) }
}

// The picked tab is spread over two keys, so this is the only function that writes it. New names
// come this way too, since they share a key with the route and can go in the same write.
fn save(picked: Tab, new_names: Str? = none) {
  if picked is :route(route) {
    match new_names {
      some(typed) => @lists.set(Saved { route, typed })
      none => @lists.change(it => it.route = route)
    }
  }

  @is_timetable_picked.set(picked == :timetable)
}

pub fn pick(tab: Tab) { save(tab) }

// Typing in a field picks its tab, whatever another window has picked meanwhile.
pub fn set_names(text: Str) { save(:route(:own), new_names: text) }

pub fn set_timetable(text: Str) {
  @timetable.set(text)
  @timetable_edits += 1
  save(:timetable)
}

// These add to the newest text, even if this window hasn't yet heard of it.
pub fn add_names(names: [Destination]) {
  @lists.change(it => it.typed = typed_list.extended(it.typed, names))
}

pub fn add_departures(departures: [Departure]) {
  @timetable.change(it => it = typed_timetable.extended(it, departures))
}
