// Why each tick takes a drum nearer to its target, or to running down. The numbers come from the
// constants in drum.stet, so a weaker motor or less friction will need new ones.
part of drum

spec fn rounded_up(ticks: F64) -> Int { ticks.ceil().to_int_clamped(-2000, 2000) }

// How far a drum is below 7.5 flaps a second, which is the least that the motor aims for.
spec fn lag(speed: F64) -> F64 { max(0.0, 7.5 - speed) }

// At that speed a flap takes under 35 ticks. This adds some for a drum that has yet to get up to
// it, and takes some off for a flap that has already bent the spring.
spec fn motor_allowance(speed: F64, strain: F64) -> Int {
  opaque

  claim if is_in_range(speed, strain) { -34 <= result <= 31 }

  rounded_up(4.0 * lag(speed) - 34.0 * strain)
}

// Until it's slow, a drum loses a flap a second in every 34 ticks, or sooner.
spec fn coasting_ticks(speed: F64) -> Int {
  opaque

  claim if 0.0 <= speed <= top_speed {
    0 <= result <= longest_coast and (result == 0) == (speed < slow_speed)
  }

  if speed < slow_speed { 0 } else { 2 + rounded_up(33.6 * (speed - slow_speed)) }
}

spec fn push_allowance(strain: F64) -> Int {
  opaque

  claim if 0.0 <= strain < 1.0 { -9 <= result <= 0 }

  rounded_up(-9.0 * strain)
}

spec fn is_in_range(speed: F64, strain: F64) -> Bool {
  0.0 <= speed <= top_speed and 0.0 <= strain < 1.0
}

proof fn rounds_lower(a: F64, b: F64) {
  require -1900.0 <= a <= 1900.0, -1900.0 <= b <= 1900.0
  claim if a <= b - 1.001 { rounded_up(a) < rounded_up(b) }
}

// The claims are for a driven drum that doesn't flip, one that does, one that coasts, and one
// that's pushed.
proof fn gains_a_tick(speed: F64, strain: F64, new_speed: F64, new_strain: F64) {
  require is_in_range(speed, strain), is_in_range(new_speed, new_strain)

  claim if lag(new_speed) <= 0.965 * lag(speed) + 1e-9
      and new_strain >= strain + new_speed * tick_seconds - 1e-9 {
    motor_allowance(new_speed, new_strain) < motor_allowance(speed, strain)
  } by {
    prove lag(new_speed) >= 7.5 - new_speed
    prove 4.0 * lag(new_speed) - 34.0 * new_strain <= 4.0 * lag(speed) - 34.0 * strain - 1.001
    rounds_lower(4.0 * lag(new_speed) - 34.0 * new_strain, 4.0 * lag(speed) - 34.0 * strain)
  }

  claim if lag(new_speed) <= 0.965 * lag(speed) + 1e-9 {
    motor_allowance(new_speed, new_strain) < motor_allowance(speed, strain) + 35
  }

  claim if new_speed <= speed and (speed < slow_speed or new_speed <= speed - 0.0299) {
    coasting_ticks(new_speed) <= max(0, coasting_ticks(speed) - 1)
  }

  claim if new_strain >= strain + 0.1119 { push_allowance(new_strain) < push_allowance(strain) }
}
