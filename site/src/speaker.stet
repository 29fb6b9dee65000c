// The device's speaker. It's behind a port, so that a test can hear what's played.
import browser
import ./clatter { Voice }

pub port Speaker {
  // A browser allows sound only once this is called during a click or a key press.
  wake()
  play(voices: [Voice])
}

// Clacks are spread over a frame, since at one on each frame they would hum.
const spread_seconds = 0.016

data Wiring { context: AudioContext, clack: AudioBuffer, output: DynamicsCompressorNode }

var wiring: Wiring? = none

pub data WebAudio {}

pub WebAudio is Speaker {
  fn wake(self) { start() }

  fn play(self, voices: [Voice]) {
    wired = speaker.wiring else return
    if wired.context.state != :running { return }
    for voice in voices { wired.play(voice) }
  }
}

action start() {
  overlap if running

  if not window.supports("AudioContext") { return }
  if @wiring is none { @wiring = wire_up() }
  if @wiring is some(wiring) and wiring.context.state != :running {
    // If the browser refuses, the board is just silent until the next click.
    await wiring.context.resume() catch _ {}
  }
}

fn wire_up() -> Wiring {
  context = AudioContext()
  samples = clatter.waveform()
  clack = AudioBuffer(length: samples.size, sample_rate: clatter.sample_rate)
  clack.copy_to_channel(samples, 0)
  output = DynamicsCompressorNode(context)
  output.connect(context.destination)
  Wiring { context, clack, output }
}

// No two flaps have quite the same pitch.
fn Wiring.play(self, voice: Voice) {
  source = AudioBufferSourceNode(@context, buffer: @clack, playback_rate: 0.85 + 0.35 * chance())
  volume = GainNode(@context, gain: voice.volume)
  side = StereoPannerNode(@context, pan: voice.pan)
  source.connect(volume)
  volume.connect(side)
  side.connect(@output)
  source.start(@context.current_time + spread_seconds * chance())
}

fn chance() -> F64 { F64(Random.below(1000)) / 1000.0 }
