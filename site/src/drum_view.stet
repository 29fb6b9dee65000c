// A drum, seen from the front. The origin is the middle of its hinge.
import math { pi }
import ./drum { Drum }
import ./flaps { Flap }
import ./layout { flap_height, flap_width }
import ./leaf
import ./lettering

// How far away the viewer is, which decides how much a flap grows as it swings out.
const eye_distance = 340.0

// The side of a loose flap that's toward the viewer.
data Face { flap: Flap, angle: F64 }

pub view DrumFace(shown: Drum) {
  live top = shown.top()
  live bottom = shown.bottom()
  live lean = shown.strain * drum.slip_angle
  live faces = loose_faces(shown)
  live shade = shadow_strength(shown)

  <path class="well" d="M-29 -44h58v89h-58z"/>
  <path class="stack" d="M-25 41.6h50M-24 43.6h48M-25 -41.4h50"/>
  <g class="top"><Half flap={@top} angle={@lean}/></g>
  <g class="bottom"><Half flap={@bottom} angle={leaf.hanging}/></g>
  if @shade > 0.0 {
    <path class="shadow" d="M-27 0h54v40h-54z" fill-opacity={@shade}/>
  }
  for i, face in @faces key i {
    <g class="loose"><Half flap={face.flap} angle={face.angle}/></g>
  }
  <path class="split" d="M-27 0h54"/>
  <path class="hinges" d="M-26 -4v8M26 -4v8"/>
  <path class="spring" d="M-5 -44h10l-2 {(7.5 - 8.0 * @lean).round_to(1)}h-6z"/>
}

// The nearer a flap is to level, the further it sticks out, and so the later it's drawn.
fn loose_faces(shown: Drum) -> List<Face> {
  faces = List.filled_by(shown.loose.size, i => {
    angle = shown.loose[i].angle
    (front, back) = shown.faces_of_loose(i)
    Face { flap: if is_front_showing(angle) { front } else { back }, angle }
  })

  // Of two flaps that hang at the same angle, the one that fell later is in front.
  faces.reversed().sorted_by(face => -(face.angle - pi / 2.0).abs())
}

fn is_front_showing(angle: F64) -> Bool { angle < pi / 2.0 }

// The light is overhead, so a flap that sticks out shades the one that hangs below it.
fn shadow_strength(shown: Drum) -> F64 {
  (0.8 * (shown.loose.map(each => each.angle.sin()).max() else 0.0)).round_to(2)
}

// One side of a flap, at an angle on its hinge.
view Half(flap: Flap, angle: F64) {
  live is_front = is_front_showing(angle)
  live growth = eye_distance / (eye_distance - flap_height * angle.sin())
  live squash = (angle.cos().abs() * @growth).round_to(3)

  // A front turns away from the light as it falls, and a back is turned toward it.
  live light = if @is_front { 1.0 - 0.6 * angle.sin() } else { 0.86 + 1.1 * angle.sin() }

  <path class="card" d={card(angle, @growth)} fill="hsl(220 7% {(17.0 * @light).round_to(1)}%)"/>
  <path
    class="ink"
    d={if @is_front { lettering.top_halves[flap] } else { lettering.bottom_halves[flap] }}
    transform="scale({(0.65 + 0.35 * @growth).round_to(3)} {@squash})"
    fill-opacity={min(1.0, 0.1 + @light).round_to(2)}
  />
}

// A flap's outline, in perspective, with its two free corners rounded.
fn card(angle: F64, growth: F64) -> Text {
  hinge = flap_width / 2.0
  x = (hinge * growth).round_to(1)
  y = (-flap_height * angle.cos() * growth).round_to(1)
  (inset_x, inset_y) = ((x - 4.0).round_to(1), (y * 0.9).round_to(1))
  "M{-hinge} 0L{-x} {inset_y}Q{-x} {y} {-inset_x} {y}H{inset_x}Q{x} {y} {x} {inset_y}L{hinge} 0Z"
}
