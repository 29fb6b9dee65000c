// The drum that's in focus, seen from the side with its case off. The origin is its axle, and the
// viewer of the board would be on the right.
import math { pi, tau }
import ./drum { Drum }
import ./drum_view { DrumFace }
import ./flaps { Flap }
import ./layout
import ./outline { Point }
import ./station

const hub_radius = 22.0
const flap_length = 66.0

// The hinges are this far apart on the hub, and the waiting flaps fan out by a little less.
const hinge_angle = tau / F64(flaps.count)
const fan_angle = 0.135

const labels_shown = 13

pub view Cutaway() {
  live focus = station.board.focus
  live shown = station.board.rows[@focus.row].drums[@focus.column]
  live lean = @shown.strain * drum.slip_angle
  live top = @shown.top()
  live loose_count = @shown.loose.size

  <section class="panel cutaway">
    <h2>"Inside drum {@focus.column + 1} of row {@focus.row + 1}"</h2>
    <svg
      viewBox="-112 -112 372 204"
      role="img"
      aria-label="The drum from the side, and from the front"
    >
      <path class="waiting" d={waiting_flaps(@loose_count)}/>
      <Labels top={@top}/>
      <path class="upright" d={flap_line(0, @lean)}/>
      <path class="falling" d={loose_flaps(@shown)}/>
      <circle class="hub" r={hub_radius}/>
      <path class="spokes" d="M-16 0h32M0 -16v32" transform="rotate({@top * 360 / flaps.count})"/>
      <circle class="axle" r="4"/>
      <path class="catch" d={spring(@lean)}/>
      <text class="note" x="78" y="-92">"spring"</text>
      <g
        class.figure={not layout.is_in_name(@focus.column)}
        transform="translate(190 -4) scale(1.7)"
      >
        <DrumFace shown={@shown}/>
      </g>
    </svg>
    <p class="muted">{describe(@shown)}</p>
  </section>
}

// The characters that are coming up, each at the tip of its flap.
view Labels(top: Flap) {
  for ahead in 0..labels_shown {
    at = along_flap(ahead, waiting_angle(ahead), flap_length + 10.0)
    <text class="label" x={at.x} y={at.y + 3.5} fill-opacity={1.0 - 0.06 * F64(ahead)}>
      {flaps.text([flaps.after(top, ahead)]).replace(" ", "·")}
    </text>
  }
}

// A point on the flap that's this many places ahead of the one at the spring.
fn along_flap(ahead: Int, angle: F64, distance: F64) -> Point {
  on_hub = (F64(ahead) + 0.5) * hinge_angle
  Point {
    x: (hub_radius * on_hub.cos() + distance * angle.sin()).round_to(1),
    y: (-hub_radius * on_hub.sin() - distance * angle.cos()).round_to(1),
  }
}

fn flap_line(ahead: Int, angle: F64) -> Text {
  (hinge, tip) = (along_flap(ahead, angle, 0.0), along_flap(ahead, angle, flap_length))
  "M{hinge.x} {hinge.y}L{tip.x} {tip.y}"
}

// The flaps lean further and further back, until they hang straight down.
fn waiting_angle(ahead: Int) -> F64 { -min(F64(ahead) * fan_angle, pi) }

fn waiting_flaps(loose_count: Int) -> Text {
  var path = ""
  for ahead in 1..flaps.count - loose_count { path += flap_line(ahead, waiting_angle(ahead)) }
  path
}

fn loose_flaps(shown: Drum) -> Text {
  List.filled_by(shown.loose.size, i => flap_line(-1 - i, shown.loose[i].angle)).join("")
}

// The spring is fixed above the drum, and its free end is bent by the upright flap.
fn spring(lean: F64) -> Text {
  end = along_flap(0, lean, flap_length - 6.0 + 12.0 * lean)
  "M72 -96H44Q32 -96 {end.x + 3.5} {end.y}"
}

fn describe(shown: Drum) -> Text {
  if shown.grip == :lifting { return "Its flap is lifted, but the drum won't turn back." }
  if shown.speed >= 1.0 {
    return "It's turning at {shown.speed.to_fixed(0)} flaps a second."
  }

  if shown.strain > 0.0 { return "A flap is bending the spring." }
  if not shown.loose.is_empty() { return "A flap is swinging on its hinge." }
  next = flaps.after(shown.top(), 1)
  "It rests on {spoken(shown.top())}. The next of its {flaps.count} flaps is {spoken(next)}."
}

fn spoken(flap: Flap) -> Text {
  if flap == flaps.blank { "a blank" } else { "“{flaps.text([flap])}”" }
}
