import icons { Icon }
import site
import widgets/toasts
import ./board_view { BoardPicture }
import ./choice_view { Choice }
import ./cutaway { Cutaway }
import ./lists_view { Lists }
import ./sound
import ./speaker { Speaker, WebAudio }
import ./station

with Speaker = WebAudio {}

// The site can be served from any folder.
const config = site.Config { base: "./" }

view Page() {
  <main
    class="hall dark"
    on.pointerdown={if not event.touch { sound.wake() }}
    on.pointerup={sound.wake()}
    on.keydown={sound.wake()}
  >
    <header>
      <hgroup>
        <h1>"Riffle " <span>"the departure board"</span></h1>
        <p>
          <b>"Sweep"</b>
          " across a row. "
          <b>"Tap"</b>
          " a letter, "
          <b>"swipe down"</b>
          " to spin it, or "
          <b>"drag up"</b> " to lift its flap."
        </p>
      </hgroup>
      <div class="row">
        <sound.Switch/>
        <button class="primary" on.click={station.riffle_board()}>
          <Icon name={icons.hand}/>
          "Riffle them all"
        </button>
      </div>
    </header>
    <BoardPicture/>
    <div class="panels">
      <Cutaway/>
      <Choice/>
      <Lists/>
    </div>
    <toasts.ToastList/>
  </main>
}
