// The board's picture.
import ./board { Cell, RowNumber }
import ./departure { Departure }
import ./drum_view { DrumFace }
import ./keys
import ./layout { Place }
import ./outline { Point }
import ./row { Row }
import ./station
import ./timetable { Status }

pub view BoardPicture() {
  <div class="cabinet">
    <svg
      id="board"
      viewBox="0 0 {station.arrangement.width} {station.arrangement.height}"
      tabindex="0"
      role="application"
      aria-describedby="keys"
      aria-label="Departure board"
      on.pointerdown={
        if event.button == 0 {
          station.put_hand_down(event.id, point_of(event), event.time_stamp)
        }
      }
      on.pointermove={station.move_hand(event.id, point_of(event), event.time_stamp)}
      on.pointerup={station.lift_hand(event.id, event.time_stamp)}
      on.pointercancel={station.withdraw_hand(event.id)}
      on.lostpointercapture={if event.target_is_self { station.withdraw_hand(event.id) }}
      on.keydown={keys.press(event)}
      on.keyup={keys.release(event)}
      on.blur={keys.drop_flap()}
    >
      for i, heading in station.arrangement.headings() key i {
        <text class="heading" transform={moved_to(heading.place)}>{heading.words}</text>
      }
      for number in 0..board.row_count {
        <RowOfDrums number={number} shown={station.board.rows[number]}/>
      }
      <g class="cursor" transform={moved_to(station.arrangement.drum(station.board.focus))}>
        <rect x="-30" y="-46" width="60" height="93" rx="6"/>
      </g>
    </svg>
    <keys.Help/>
  </div>

  // This is under the board, since a longer heading would push the board off some screens.
  <p class="hint"><b>"Tap a lamp"</b> " to pick its row without disturbing it."</p>
  <ol class="sr-only" aria-label="Departures">
    for number, each in station.board.rows key number { <li>{spoken(each)}</li> }
  </ol>
}

// The event gives pixels on the screen, and the picture may be drawn at any size.
fn point_of(event: PointerEvent) -> Point {
  scale = station.arrangement.width / event.width
  Point { x: event.x * scale, y: event.y * scale }
}

view RowOfDrums(number: RowNumber, shown: Row) {
  live lamp = lamp_of(shown)

  <g id="row-{number}">
    for column in 0..departure.width {
      <g
        id="drum-{number}-{column}"
        class={if layout.is_in_name(column) { "letter" } else { "figure" }}
        transform={moved_to(station.arrangement.drum(Cell { row: number, column }))}
      >
        <DrumFace shown={shown.drums[column]}/>
      </g>
    }
    <path
      class="colon"
      d="M0 -11v0M0 11v0"
      transform={moved_to(station.arrangement.colon(number))}
    />
    <g class="lamp {@lamp.kind}" transform={moved_to(station.arrangement.lamp(number))}>
      <circle class="glow" r="13"/>
      <circle class="bulb" r="7"/>
      <text x="22" y="6">{@lamp.words}</text>
    </g>
  </g>
}

fn moved_to(place: Place) -> Text { "translate({place.at.x} {place.at.y}) scale({place.scale})" }

// Only a timetable's departure has a status, and a made-up train has none.
fn status_of(leaving: Departure) -> Status? {
  if station.is_timetable_up { timetable.status(leaving, station.minute) } else { none }
}

// `kind` is the class that gives it its color.
data Lamp { kind: Literal, words: Text }

fn lamp_of(shown: Row) -> Lamp {
  match shown.phase {
    :disturbed => Lamp {
      kind: "disturbed",
      words: if shown.is_held() { "HELD" } else { "COASTING" },
    }
    :hunting => Lamp { kind: "hunting", words: "{shown.flips_to_go()} TO GO" }
    :arrived => {
      leaving = shown.departure else return Lamp { kind: "unlit", words: "" }
      match status_of(leaving) {
        some(:cancelled) => Lamp { kind: "cancelled", words: "CANCELLED" }
        some(:boarding) => Lamp { kind: "boarding", words: "BOARDING" }
        some(:expected(time)) => Lamp { kind: "expected", words: "EXP {departure.clock(time)}" }
        some(:on_time) | none => Lamp { kind: "on-time", words: "ON TIME" }
      }
    }
  }
}

fn spoken(shown: Row) -> Text {
  if shown.phase != :arrived { return "Turning" }
  leaving = shown.departure else return "Blank"
  platform = leaving.slot.platform.name()
  var words = "{leaving.slot.clock()} to {leaving.destination.name()}"
  if not platform.is_empty() { words += ", platform {platform}" }

  match status_of(leaving) {
    some(:cancelled) => "{words}, cancelled"
    some(:boarding) => "{words}, boarding"
    some(:expected(time)) => "{words}, expected {departure.clock(time)}"
    some(:on_time) => "{words}, on time"
    none => words
  }
}
