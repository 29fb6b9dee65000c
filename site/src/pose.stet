// How a flap looks from the front, at each angle. The origin is the middle of its hinge.
//
// Hundreds of flaps can be in the air at once, so their poses are worked out as the page is built.
import math { pi }
import ./layout { flap_height, flap_width }

// The number of steps from upright to hanging. It's odd, so that no flap is ever exactly edge on.
pub const steps = 95

pub type Step = Int where 0 <= it <= steps

pub data Pose {
  outline: Text,
  // The card's lightness, as a percentage.
  lightness: F64,
  ink_transform: Text,
  ink_opacity: F64,
}

pub const poses: List<Pose> = List.filled_by(steps + 1, step => pose(pi * F64(step) / F64(steps)))

// How far away the viewer is, which decides how much a flap grows as it swings out.
const eye_distance = 340.0

pub fn step_at(angle: F64) -> Step { (angle / pi * F64(steps)).round().to_int_clamped(0, steps) }

pub fn shows_front(step: Step) -> Bool { step * 2 < steps }

fn pose(angle: F64) -> Pose {
  growth = eye_distance / (eye_distance - flap_height * angle.sin())
  squash = angle.cos().abs() * growth

  // The light is overhead. A front turns away from it as it falls, and a back is turned toward it.
  light = if angle < pi / 2.0 { 1.0 - 0.55 * angle.sin() } else { 0.86 + 0.8 * angle.sin() }
  Pose {
    outline: outline(angle, growth),
    lightness: (17.0 * light).round(),
    ink_transform: "scale({(0.65 + 0.35 * growth).round_to(3)} {squash.round_to(3)})",
    ink_opacity: min(1.0, 0.15 + light).round_to(1),
  }
}

// A flap's outline, in perspective, with its two free corners rounded.
fn outline(angle: F64, growth: F64) -> Text {
  hinge = flap_width / 2.0
  x = (hinge * growth).round_to(1)
  y = (-flap_height * angle.cos() * growth).round_to(1)
  (inset_x, inset_y) = ((x - 4.0).round_to(1), (y * 0.9).round_to(1))
  "M{-hinge} 0L{-x} {inset_y}Q{-x} {y} {-inset_x} {y}H{inset_x}Q{x} {y} {x} {inset_y}L{hinge} 0Z"
}
