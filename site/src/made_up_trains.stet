// The endless, made-up trains that carry a list of names. Times are in minutes since 1970 on the
// visitor's own clock, and trains are numbered from then too.
import ./departure { Platform, Slot }

const minutes_apart = 5

// The trains leave a little unevenly, so that the times look real.
fn leaves_at(number: Int) -> Int { number * minutes_apart + (number * number).floor_mod(7) % 4 }

pub fn slot_of(number: Int) -> Slot {
  Slot {
    time: leaves_at(number).floor_mod(24 * 60),
    platform: Platform.numbered(1 + (number * 5).floor_mod(14)),
  }
}

// The first train that hasn't left. One stays on the board until its minute is over.
pub fn next_train(now: Int) -> Int {
  claim leaves_at(result - 1) < now <= leaves_at(result)

  number = now.floor_div(minutes_apart)
  if leaves_at(number) < now { number + 1 } else { number }
}
