// Shows how the row that's in focus makes its choice.
import ./choice { Start }
import ./departure { Departure }
import ./row { Row }
import ./station

const places_shown = 5

pub view Choice() {
  live number = station.board.focus.row
  live shown = station.board.rows[@number]
  live start = judged_from(@shown)
  live listing = station.board.listing
  live current = @shown.departure
  live options = @listing.options(@current)
  live leaders = nearest_few(choice.ranking(@start, @options))
  live longest = @leaders.map(quote => quote.flips).max() else 0

  <section class="panel choice">
    <h2>"How row {@number + 1} chooses"</h2>
    <p role="status">{summary(@shown)}</p>
    <ol
      class.whole={station.is_timetable_up}
      aria-label={
        if station.is_timetable_up { "Nearest departures" } else { "Nearest destinations" }
      }
    >
      for place, quote in @leaders key place {
        <li class.chosen={place == 0 and @shown.phase != :disturbed and @current is not none}>
          <span class="name">"{label(quote.option)} "</span>
          <span class="track">
            <span style.width="{100 * quote.flips / max(@longest, 1)}%"></span>
          </span>
          <span class="flips">{quote.flips.with_noun("flip", "flips")}</span>
        </li>
      }
    </ol>
    <small class="muted">
      "Drums only turn forward. A tie goes to the earlier "
      if station.is_timetable_up { "line of the timetable." } else { "name in the list." }
    </small>
  </section>
}

// Among names, the time and the platform are the same for all, and so are left out.
fn label(option: Departure) -> Text {
  if station.is_timetable_up { option.words() } else { option.destination.name() }
}

fn nearest_few(ranking: [choice.Quote]) -> List<choice.Quote> {
  ranking[..min(ranking.size, places_shown)]
}

// The counts follow the drums while they coast, and stop at the moment of the choice.
fn judged_from(shown: Row) -> Start {
  if shown.phase == :disturbed { return shown.start() }
  shown.chosen_from else Start { shown: shown.line() }
}

fn summary(shown: Row) -> Text {
  if shown.phase == :disturbed { return "When it slows, it will take whichever is nearest." }
  taken = shown.departure else return "It's blank. Disturb it, and it picks a departure."
  name = label(taken)
  start = shown.chosen_from else return "It was given {name}. Disturb it, and it picks its own."
  "It chose {name}, {start.flips_to(taken).with_noun("flip", "flips")} away."
}
