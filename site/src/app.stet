// A mechanical departure board that you can run your hand across.
import icons { Icon }
import site
import widgets/toasts
import ./board_view { BoardPicture }
import ./choice_view { Choice }
import ./cutaway { Cutaway }
import ./lists_view { Lists }
import ./sound
import ./speaker { Speaker, WebAudio }
import ./station

with Speaker = WebAudio {}

// The site can be served from any folder.
const config = site.Config { base: "./" }

view Page() {
  // A browser lets sound begin when a mouse goes down, but not until a finger comes up.
  <main
    class="hall dark"
    on.pointerdown={if not event.touch { sound.wake() }}
    on.pointerup={sound.wake()}
    on.keydown={sound.wake()}
  >
    <Masthead/>
    <BoardPicture/>
    <div class="panels">
      <Lists/>
      <Choice/>
      <Cutaway/>
    </div>
    <toasts.ToastList/>
  </main>
}

view Masthead() {
  <header>
    <hgroup>
      <h1>"Riffle " <span>"the departure board"</span></h1>
      <p>
        <b>"Drag across"</b> " a row to riffle it. "
        <b>"Tap"</b> " a letter to flip it, "
        <b>"swipe down"</b> " to spin it, or "
        <b>"drag up"</b> " to lift its flap."
      </p>
    </hgroup>
    <div class="row">
      <button class="primary" on.click={station.riffle_board()}>
        <Icon name={icons.hand}/>
        "Riffle them all"
      </button>
      <button disabled={not station.can_put_back} on.click={station.put_back()}>
        <Icon name={icons.undo_2}/>
        "Put row {station.board.focus.row + 1} back"
      </button>
      <sound.Switch/>
    </div>
  </header>
}
