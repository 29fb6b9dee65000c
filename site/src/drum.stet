// One character of the board, which is a drum of hinged flaps.
//
// A flap has the top half of one character on its front, and the bottom half of the next on its
// back. One flap stands upright, held by a spring. When the drum pushes it past the spring it comes
// loose, and falls to hang face down under the next.
must only panic explicitly

import ./flaps { Flap }
import ./leaf { Leaf }

part proofs/drum

// Time goes by in steps of this many seconds, whatever the screen's frame rate.
pub const tick_seconds = 0.004

// Speeds are in flaps a second.
pub const top_speed = 55.0
const motor_speed = 17.0
const pushing_speed = 28.0
const slow_speed = 5.0

// A coasting drum loses speed to its bearings, to the air, and to each flap's spring.
const friction = 3.0
const drag = 0.9
const spring = 9.0

// How far a flap has leaned, in radians, when it slips off the spring.
pub const slip_angle = 0.42

// A lifted flap stops well short of the spring, so it can't be hooked back on.
pub const highest_lift = 0.9

pub type Grip = free | pressing | lifting

// No two motors run quite alike. Each one's speed is scaled by this much.
pub type Pace = F64 where 0.5 <= it <= 1.5

pub type Drum {
  // The count of every flip that the drum has made since it was blank.
  pub readonly flips: Int,
  // How far the upright flap has bent the spring. It slips off at 1.
  pub readonly strain: F64 = 0.0,
  pub readonly speed: F64 = 0.0,
  // The flaps that have left the spring and aren't hanging still, the latest first.
  pub readonly loose: List<Leaf> = [],
  pub readonly grip: Grip = :free,
  // Flips that a finger has asked for, and that are still to come.
  pub readonly pushes: Int = 0,
  pace: Pace,
}
  claim 0.0 <= @strain < 1.0 and 0.0 <= @speed <= top_speed and @pushes >= 0
  // Whatever is done to a drum, it never turns back and never skips a flap.
  claim every method { @flips == old @flips or @flips == old @flips + 1 }
  // So the character that it shows stays, or gives way to the next, and the blank follows the last.
  claim every method {
    @top() == old @top() or @top() == (old @top() + 1) % flaps.count
  }

pub fn Drum.new(flap: Flap, pace: Pace = 1.0) -> Drum { Drum { flips: flap, pace } }

// The character whose top half stands at the spring.
pub fn Drum.top(self) -> Flap { @flips.floor_mod(flaps.count) }

// The character whose bottom half hangs behind all the loose flaps.
pub fn Drum.bottom(self) -> Flap {
  claim if @is_still() { result == @top() }

  flaps.after(@top(), -@loose.size)
}

// The characters that have halves on the front and the back of a loose flap.
pub fn Drum.faces_of_loose(self, index: Size) -> (Flap, Flap) {
  // From the spring down to the flaps that hang, the halves follow on with none left out.
  claim result.1 == (result.0 + 1) % flaps.count
  claim result.1 == (@top() - index).floor_mod(flaps.count)
  claim if index == @loose.size - 1 { result.0 == @bottom() }

  back = flaps.after(@top(), -index)
  (flaps.after(back, -1), back)
}

pub fn Drum.is_still(self) -> Bool {
  @loose.is_empty() and @speed == 0.0 and @strain == 0.0 and @pushes == 0 and @grip == :free
}

// Whether it has been let go, and is running down.
pub fn Drum.is_slow(self) -> Bool { @grip == :free and @pushes == 0 and @speed < slow_speed }

// The motor gets any drum to any flap in this many ticks, which is 5.6 seconds.
pub const longest_hunt = 1400

// Any drum coasts down to a slow speed in this many ticks, which is 6.8 seconds.
pub const longest_coast = 1700

// A push takes at most this many ticks.
pub const longest_push = 10

// The most ticks that the motor can still need.
pub spec fn Drum.ticks_to_reach(self, target: Flap) -> Int {
  claim 0 <= result <= longest_hunt
  claim (result == 0) == (@top() == target)

  if @top() == target { return 0 }
  35 * flaps.flips_between(@top(), target) + motor_allowance(@speed, @strain)
}

// The most ticks that it can still take to run down, if it isn't held.
pub spec fn Drum.ticks_to_slow(self) -> Int {
  claim 0 <= result <= longest_coast + longest_push * @pushes
  claim if @grip == :free { (result == 0) == @is_slow() }

  pushing = if @pushes == 0 { 0 } else { longest_push * @pushes + push_allowance(@strain) }
  coasting_ticks(@speed) + pushing
}

// Asks for exactly one more flip.
pub fn Drum.push(edit self) { @pushes += 1 }

// A swipe can add speed, but can't take any away.
pub fn Drum.spin(edit self, speed: F64) {
  claim @speed >= old @speed
  claim if @grip != :free { @speed == old @speed }

  if @grip == :free and speed > @speed { @speed = min(speed, top_speed) }
}

// Stops the drum, and leans the upright flap on its spring.
pub fn Drum.press(edit self, strain: F64) {
  claim @speed == 0.0

  @grip = :pressing
  @speed = 0.0
  if @pushes == 0 { @strain = min(strain.max_ignoring_nan(0.0), 0.99) }
}

// Stops the drum, and holds its latest flap up at an angle.
pub fn Drum.lift(edit self, angle: F64) {
  claim @speed == 0.0

  @grip = :lifting
  @speed = 0.0
  held = Leaf { angle: min(angle.max_ignoring_nan(highest_lift), leaf.hanging) }
  if @loose.is_empty() { @loose.push(held) } else { @loose[0] = held }
}

pub fn Drum.let_go(edit self) { @grip = :free }

// Sets the hanging flap swinging, as a draft would.
pub fn Drum.flutter(edit self, speed: F64) {
  claim if not old @is_still() { identical(self, old self) }

  if @is_still() { @loose.push(Leaf { angle: leaf.hanging, speed: -speed }) }
}

// Lets one tick go by. With a target the motor is on, and without one the drum coasts. Returns the
// speed of a flap that landed, or 0 if none did.
pub fn Drum.tick(edit self, target: Flap?) -> F64 {
  // The motor never takes a drum past its target.
  claim if target == some(old @top()) { @flips == old @flips }
  claim @grip == old @grip and @pushes <= old @pushes

  // Unless it's held, each tick takes it nearer to its target, or with none, to running down.
  claim if @grip == :free and target is some(flap) {
    @ticks_to_reach(flap) <= max(0, old @ticks_to_reach(flap) - 1)
  }

  claim if @grip == :free and target is none {
    @ticks_to_slow() <= max(0, old @ticks_to_slow() - 1)
  }

  if @is_still() and (target else @top()) == @top() { return 0.0 }

  spec before = self
  if target is some(flap) { @drive(flaps.flips_between(@top(), flap)) } else { @coast() }
  if target != some(@top()) { @turn() } else { @relax() }
  proof gains_a_tick(before.speed, before.strain, @speed, @strain)
  swing(edit @loose, is_first_held: @grip == :lifting)
}

// The motor eases off for the last few flaps.
fn Drum.drive(edit self, flips_to_go: Flap) {
  // It's always gaining on a speed that gets the drum there.
  claim if flips_to_go > 0 {
    lag(@speed) <= 0.965 * lag(old @speed) + 1e-9 and @speed > 0.0
  }

  wanted = min(motor_speed * @pace, 4.0 + 3.5 * F64(flips_to_go))
  @speed = if flips_to_go == 0 { 0.0 } else { @speed + (wanted - @speed) * 9.0 * tick_seconds }
}

fn Drum.coast(edit self) {
  claim @speed <= old @speed
  claim if old @speed >= slow_speed { @speed <= old @speed - 0.0299 }

  @speed = max(0.0, @speed - (friction + drag * @speed + spring * @strain) * tick_seconds)
}

fn Drum.turn(edit self) {
  claim @speed == old @speed
  claim if @grip == :free and @flips == old @flips {
    @pushes == old @pushes
      and (@speed == 0.0 or @strain >= old @strain + @speed * tick_seconds - 1e-9)
      and (@pushes == 0 or @strain >= old @strain + 0.1119)
  }

  claim if @flips != old @flips { @strain == 0.0 and @pushes == max(0, old @pushes - 1) }

  speed = if @pushes > 0 { max(@speed, pushing_speed) } else { @speed }

  // A lifted flap jams the drum, so any pushes wait until it's let go.
  if speed == 0.0 or @grip == :lifting { return @relax() }

  @strain += speed * tick_seconds
  if @strain < 1.0 { return }

  @flips += 1
  @strain = 0.0
  @pushes = max(0, @pushes - 1)
  @loose.insert(0, Leaf { angle: slip_angle, speed: 5.0 + speed * slip_angle * 0.6 })
}

// A flap that didn't get past the spring is pushed upright again.
fn Drum.relax(edit self) {
  if @grip != :pressing { @strain = max(0.0, @strain - 9.0 * tick_seconds) }
}

// Moves the loose flaps, and returns the speed of a landing, or 0 if there wasn't one.
fn swing(edit loose: List<Leaf>, is_first_held: Bool = false) -> F64 {
  first_free = if is_first_held { 1 } else { 0 }
  for i in first_free..loose.size {
    impact = loose[i].fall(tick_seconds)
    if i > 0 { loose[i].keep_ahead_of(copy loose[i - 1]) }
    if impact > 0.0 {
      // A flap that lands pins down any that were still bouncing under it.
      loose.truncate(if loose[i].has_settled() { i } else { i + 1 })
      return impact
    }
  }

  0.0
}
