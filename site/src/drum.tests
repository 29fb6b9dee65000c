// Lets the drum run, and returns the speed of each landing.
fn run(edit drum: Drum, seconds: F64, target: Flap? = none) -> List<F64> {
  var landings = List<F64>()
  for _ in 0..(seconds / tick_seconds).to_int_clamped() {
    impact = drum.tick(target)
    if impact > 0.0 { landings.push(impact) }
  }

  landings
}

test "a pushed flap falls, bounces lower each time, and settles" {
  var drum = Drum(1)
  drum.push()
  _ = run(edit drum, 0.1)
  expect (drum.top(), drum.bottom()) == (2, 1)
  expect drum.faces_of_loose(0) == (1, 2)

  landings = run(edit drum, 1.0)
  expect landings.size >= 3 and landings == landings.sorted_by(speed => -speed)
  expect drum.is_still() and (drum.top(), drum.bottom()) == (2, 2)
}

test "a weak spin is caught by the spring" {
  var drum = Drum(7)
  drum.spin(2.5)
  _ = run(edit drum, 0.3)
  expect drum.strain > 0.3
  _ = run(edit drum, 1.0)
  expect drum.is_still() and drum.flips == 7
}

test "a harder spin coasts further" {
  var distances = List<Int>()
  for speed in [10.0, 25.0, 50.0] {
    var drum = Drum(0)
    drum.spin(speed)
    _ = run(edit drum, 5.0)
    expect drum.is_still()
    distances.push(drum.flips)
  }

  expect 0 < distances[0] < distances[1] < distances[2]
}

test "a lifted flap stays up, and then falls back without turning the drum" {
  var drum = Drum(0)
  drum.lift(0.0)
  _ = run(edit drum, 1.0)
  expect drum.loose == [Leaf { angle: highest_lift }]
  expect (drum.top(), drum.bottom()) == (0, 39)

  drum.let_go()
  expect not run(edit drum, 1.0).is_empty()
  expect drum.is_still() and drum.flips == 0
}

test "a push waits until a lifted flap is let go" {
  var drum = Drum(0)
  drum.lift(2.0)
  drum.push()
  _ = run(edit drum, 1.0)
  expect drum.flips == 0 and drum.loose == [Leaf { angle: 2.0 }]

  drum.let_go()
  _ = run(edit drum, 1.0)
  expect drum.is_still() and drum.flips == 1
}

test "a flap can't bounce up through the one that's falling after it" {
  var drum = Drum(0)
  drum.push()
  drum.push()
  for _ in 0..250 {
    _ = drum.tick(none)
    if drum.loose is [later, earlier] { expect later.angle <= earlier.angle }
  }
}

test "the motor reaches any flap within one turn" (from: Flap, to: Flap) {
  var drum = Drum(from)
  _ = run(edit drum, 4.0, target: to)
  expect drum.is_still() and drum.top() == to
  expect drum.flips - from < flaps.count
}

type Touch = push | spin(u8) | press(u8) | lift(u8) | let_go | flutter(u8) | wait(u8)

test "loose flaps stay in order, and a drum that's left alone comes to rest" (
  touches: List<Touch>,
) {
  var drum = Drum(0)
  for touch in touches {
    match touch {
      :push => drum.push()
      :spin(speed) => drum.spin(F64(speed))
      :press(strain) => drum.press(F64(strain) / 200.0)
      :lift(angle) => drum.lift(F64(angle) / 60.0)
      :let_go => drum.let_go()
      :flutter(speed) => drum.flutter(F64(speed) / 20.0)
      :wait(ticks) => for _ in 0..ticks {
        _ = drum.tick(none)
        angles = drum.loose.map(flap => flap.angle)
        expect angles == angles.sorted_by(angle => angle)
        expect angles.all(angle => slip_angle <= angle <= leaf.hanging)
      }
    }
  }

  drum.let_go()
  _ = run(edit drum, 5.0 + 0.05 * F64(touches.size))
  expect drum.is_still()
}

test "a touch that isn't a number can't keep a drum from coming to rest" {
  not_a_number = F64.nan()
  var drum = Drum(0)
  match each(0..3) {
    0 => drum.press(not_a_number)
    1 => drum.lift(not_a_number)
    else => drum.spin(not_a_number)
  }

  drum.let_go()
  _ = run(edit drum, 1.0)
  expect drum.is_still() and drum.flips == 0
}

// The proved limits leave room to spare, so this keeps the drums as brisk as they are.
test "the hardest spin runs down in 2.2 seconds, and the slowest motor goes round in 3" {
  var drum = Drum(0, pace: 0.88)
  drum.spin(1000.0)
  _ = run(edit drum, 1.5)
  expect not drum.is_slow()
  _ = run(edit drum, 0.7)
  expect drum.is_slow()

  drum = Drum(1, pace: 0.88)
  _ = run(edit drum, 3.0, target: 0)
  expect drum.top() == 0
  _ = run(edit drum, 1.0, target: 0)
  expect drum.is_still()
}
