// Plays the board's clatter, unless the visitor has turned it off.
import icons { Icon }
import storage
import ./clatter
import ./row { Clack }
import ./speaker { Speaker }

live is_on = storage.slot("sound", true)

pub fn wake() {
  if @is_on.value { Speaker.wake() }
}

pub fn play(clacks: [Clack]) {
  if @is_on.value and not clacks.is_empty() { Speaker.play(clatter.voices(clacks)) }
}

pub view Switch() {
  <button
    class="ghost sound"
    aria-label="Sound"
    aria-pressed={@is_on.value}
    on.click={
      @is_on.set(not @is_on.value)
      wake()
    }
  >
    <Icon name={if @is_on.value { icons.volume_2 } else { icons.volume_x }}/>
    <span>"Sound"</span>
  </button>
}
