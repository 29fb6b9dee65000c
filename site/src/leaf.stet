// A flap that's swinging on its hinge. It falls under its own weight, and bounces off the flaps
// that hang below.
must only panic explicitly

import math { pi }

// Angles are in radians from upright, toward the viewer.
pub const hanging = pi

// A real flap is about 4 cm tall, which would make this 370. It's a little less, so that the eye
// can follow a fall.
const gravity = 250.0
const springiness = 0.36

// A flap that lands more slowly than this stays down.
const least_bounce = 2.2

pub data Leaf { angle: F64, speed: F64 = 0.0 }

// Returns how fast it hit the flaps below, or 0 if it didn't.
pub fn Leaf.fall(edit self, seconds: F64) -> F64 {
  @speed += gravity * @angle.sin() * seconds
  @angle += @speed * seconds
  if @angle < hanging { return 0.0 }

  impact = @speed
  @angle = hanging
  @speed = if impact < least_bounce { 0.0 } else { -impact * springiness }
  impact
}

pub fn Leaf.has_settled(self) -> Bool { @angle == hanging and @speed == 0.0 }

// Flaps can't pass through each other, so one that's caught from behind is carried along.
pub fn Leaf.keep_ahead_of(edit self, behind: Leaf) {
  if @angle >= behind.angle { return }
  @angle = behind.angle
  @speed = max(@speed, behind.speed)
}
