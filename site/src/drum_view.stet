// A drum, seen from the front. The origin is the middle of its hinge.
import ./drum { Drum }
import ./flaps { Flap }
import ./lettering
import ./pose { Step, poses }

// A drum that has more than this in the air is a blur, so the rest aren't drawn.
const most_loose_drawn = 3

// The side of a loose flap that's toward the viewer.
data Face { flap: Flap, step: Step }

pub view DrumFace(shown: Drum) {
  live top = shown.top()
  live bottom = shown.bottom()

  // At speed the lean is over too soon to see, and drawing it would only slow the page.
  live lean = if shown.speed > 8.0 { 0 } else { pose.step_at(shown.strain * drum.slip_angle) }
  live faces = loose_faces(shown)

  <path class="well" d="M-29 -44h58v89h-58z"/>
  <path class="edges" d="M-25 41.6h50M-24 43.6h48M-25 -41.4h50"/>
  <g class="top"><Half flap={@top} step={@lean}/></g>
  <g class="bottom"><Half flap={@bottom} step={pose.steps}/></g>
  <g class="loose">
    for i, face in @faces key i { <Half flap={face.flap} step={face.step}/> }
  </g>
  <path class="split" d="M-27 0h54"/>
  <path class="hinges" d="M-26 -4v8M26 -4v8"/>
  <path class="spring" d="M-5 -44h10l-2 {7.5 - F64(@lean) / 4.0}h-6z"/>
}

// The nearer a flap is to level, the further it sticks out, and so the later it's drawn.
fn loose_faces(shown: Drum) -> List<Face> {
  var faces = List.filled_by(shown.loose.size, i => {
    step = pose.step_at(shown.loose[i].angle)
    (front, back) = shown.faces_of_loose(i)
    Face { flap: if pose.shows_front(step) { front } else { back }, step }
  })

  faces.sort_by(face => (face.step * 2 - pose.steps).abs())
  faces.truncate(most_loose_drawn)
  faces.reversed()
}

// One side of a flap, at an angle on its hinge.
view Half(flap: Flap, step: Step) {
  <path class="plate" d={poses[step].outline} fill="hsl(220 7% {poses[step].lightness}%)"/>
  <path
    class="ink"
    d={
      if pose.shows_front(step) {
        lettering.top_halves[flap]
      } else {
        lettering.bottom_halves[flap]
      }
    }
    transform={poses[step].ink_transform}
    fill-opacity={poses[step].ink_opacity}
  />
}
