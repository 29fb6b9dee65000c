// What landing flaps sound like.
import math { tau }
import random
import ./departure
import ./row { Clack }

pub const sample_rate = 44_100
const clack_seconds = 0.06

// The ear can't count more clacks than this in one frame, so the rest only add loudness.
const most_voices = 3

// A flap that falls freely from the spring lands at about this speed, in radians a second.
const full_fall = 32.0

// The volume is from 0 to 1, and the pan is from -1 on the left to 1 on the right.
pub data Voice { volume: F64, pan: F64 }

pub fn voices(clacks: [Clack]) -> List<Voice> {
  var loudest = clacks.sorted_by(clack => -clack.speed)
  loudest.truncate(most_voices)
  crowd = (F64(max(clacks.size, most_voices)) / F64(most_voices)).pow(0.25)
  loudest.map(clack => Voice {
    volume: min(1.0, 0.45 * crowd * min(1.0, clack.speed / full_fall).pow(1.4)),
    pan: 1.4 * (F64(clack.column) / F64(departure.width - 1) - 0.5),
  })
}

// One clack is a snap of noise, the ring of a thin plastic card, and a thump from the cabinet.
pub fn waveform() -> List<F32> {
  var noise = random.new(1)
  List.filled_by((clack_seconds * F64(sample_rate)).to_int_clamped(0, sample_rate), i => {
    time = F64(i) / F64(sample_rate)
    snap = (noise.float() * 2.0 - 1.0) * (-time / 0.0035).exp()
    card = ring(time, 1250.0, 0.006) + 0.7 * ring(time, 2380.0, 0.004)
    F32(0.5 * snap + 0.2 * card + 0.16 * ring(time, 260.0, 0.011))
  })
}

fn ring(time: F64, frequency: F64, decay: F64) -> F64 {
  (tau * frequency * time).sin() * (-time / decay).exp()
}
