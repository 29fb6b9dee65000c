// Picks the list that the rows choose from, and takes a typed one.
import widgets/tabs
import widgets/toasts
import ./departure { Departures, Destinations }
import ./links
import ./listing { Listing }
import ./lists
import ./routes
import ./saved_lists
import ./station
import ./typed_timetable

fn post_picked() {
  if lists.picked is some(listing) { station.post_list(listing) }
}

// With no good line there's no "Shared" to put notes under, so this stays until it's dismissed.
task report_bad_link {
  if lists.link_reading.listing is none and not lists.link_reading.notes.is_empty() {
    toasts.show("Nothing in the link could be shown.", kind: :warning, duration: 0s)
  }
}

action copy_link() {
  skip if running

  listing = lists.picked else return
  noun = if listing is :names(_) { "list" } else { "timetable" }
  address = links.address_of(listing) else {
    toasts.show("Your {noun} is too long to share, so nothing was copied.", kind: :error)
    return
  }

  if await Clipboard.write(address) {
    toasts.show("Copied a link that puts your {noun} on a friend's board.", kind: :success)
  } else {
    toasts.show("This browser wouldn't copy the link.", kind: :error)
  }
}

pub view Lists() {
  <section class="panel lists">
    <h2>"Destinations"</h2>
    <tabs.Tabs
      id="lists"
      aria-label="Lists of destinations"
      items={lists.sources}
      selected={lists.source}
      on.select={
        lists.pick(value)
        post_picked()
      }
    >
      view label(source) { {source.label()} }
    </tabs.Tabs>
    <tabs.Panel id="lists">
      match lists.source {
        :shared(listing) => <Shared listing={listing}/>
        :usual(:timetable) => <OwnTimetable/>
        :usual(:route(route)) => if routes.built_in(route) is some(destinations) {
          <Names destinations={destinations}/>
        } else {
          <OwnList/>
        }
      }
    </tabs.Panel>
  </section>
}

// The lists mark these. A disturbed row is about to replace its departure, so that doesn't count.
live on_board =
  station.board.rows.filter(row => row.phase != :disturbed).filter_map(row => row.departure)

view Names(destinations: Destinations) {
  live names_on_board = @on_board.map(each => each.destination)

  <ol class="names" aria-label="The list, in order">
    for i, destination in destinations key i {
      <li class.showing={@names_on_board.has(destination)}>{destination.name()}</li>
    }
  </ol>
}

view Shared(listing: Listing) {
  <div class="shared">
    <button
      class="small"
      on.click={
        lists.add_to_own(listing)
        post_picked()
      }
    >
      if listing is :names(_) { "Add to your own" } else { "Add to your timetable" }
    </button>
    if not lists.link_reading.notes.is_empty() { <Notes notes={lists.link_reading.notes}/> }
    match listing {
      :names(destinations) => <Names destinations={destinations}/>
      :timetable(departures) => <Lines departures={departures}/>
    }
  </div>
}

view Lines(departures: Departures) {
  <ol class="names lines" aria-label="The timetable, in typed order">
    for i, each in departures key i {
      <li class.showing={@on_board.has(each)}>{typed_timetable.written(each)}</li>
    }
  </ol>
}

view OwnList() {
  live amount = lists.names_reading.destinations.size.with_noun("name", "names")
  live notes = lists.names_reading.notes.map(note => note.sentence())

  <TypedForm prompt="Type some places, people or plans." amount={@amount} notes={@notes}>
    <textarea
      aria-label="Your destinations, one on each line"
      placeholder="One on each line, up to 12 letters long"
      rows="4"
      spellcheck="false"
      value={saved_lists.names_text}
      on.input={saved_lists.set_names(value)}
    ></textarea>
  </TypedForm>
}

view OwnTimetable() {
  live amount = lists.timetable_reading.departures.size.with_noun("departure", "departures")
  live notes = lists.remark_notes + lists.timetable_reading.notes.map(note => note.sentence())

  <TypedForm prompt="Type your trip, or your station's trains." amount={@amount} notes={@notes}>
    <small id="parts" class="muted">
      "On each line: a time, a name, and if you like a platform, and +minutes late or “cancelled”."
    </small>
    <textarea
      aria-label="Your departures, one on each line"
      aria-describedby="parts"
      placeholder="09:45, Paris Nord, 4, +10"
      rows="6"
      spellcheck="false"
      value={saved_lists.timetable_text}
      on.input={saved_lists.set_timetable(value)}
    ></textarea>
  </TypedForm>
}

// The buttons and the notes under the field that's picked. `amount` is such as "2 names".
view TypedForm(prompt: Str, amount: Str, notes: [Text], children: view()) {
  live is_empty = lists.picked is none
  live is_posted = lists.picked is some(listing) and listing == station.board.listing

  <form on.submit={post_picked()}>
    children()
    <div class="row">
      <button class="primary small" disabled={@is_empty or @is_posted}>"Put on the board"</button>
      <button type="button" class="small" disabled={@is_empty} on.click={copy_link()}>
        "Copy a link"
      </button>
    </div>
    <Notes notes={notes}>
      <p>
        if @is_empty {
          "{prompt} Until then, the board keeps its list."
        } else if @is_posted {
          "The board is choosing from your {amount}."
        } else {
          "{amount}, not on the board yet."
        }
      </p>
    </Notes>
  </form>
}

// A long paste or link could have a note for every line, so they scroll, by the keys too.
view Notes(notes: [Text], children: view()) {
  <div
    class="notes"
    role="status"
    aria-label="Notes"
    aria-atomic="false"
    tabindex={if not notes.is_empty() { 0 }}
  >
    children()
    for i, note in notes key i { <p class="note">{note}</p> }
  </div>
}
