// What the page tests share.
import test_tabs { BrowserTab, css, open_tab, wait }
import ./clatter { Voice }
import ./departure
import ./flaps
import ./lettering
import ./speaker { Speaker }

// With the real speaker, any test that clicks would need Chromium.
pub data Silence {}

pub Silence is Speaker {
  fn wake(self) {}
  fn play(self, _voices: [Voice]) {}
}

// Opens the page, and waits for the board to spell its first departures.
pub fn open_board(address: Str = "/") -> BrowserTab {
  tab = open_tab(address)
  tab.set_frame_rate(20)
  wait(4s)
  tab
}

// The characters whose halves a drum has drawn, which are told by their shapes.
pub fn halves(tab: BrowserTab, row: Int, column: Int) -> Text {
  top = tab.attribute(css("#drum-{row}-{column} .top .ink"), "d") else ""
  bottom = tab.attribute(css("#drum-{row}-{column} .bottom .ink"), "d") else ""
  for flap in 0..flaps.count {
    if (lettering.top_halves[flap], lettering.bottom_halves[flap]) == (top, bottom) {
      return flaps.text([flap])
    }
  }

  "?"
}

// What a row's drawing spells, with "?" for a character whose halves don't match.
pub fn drawn(tab: BrowserTab, row: Int) -> Text {
  List.filled_by(departure.width, column => halves(tab, row, column)).join("")
}

pub fn remarks(tab: BrowserTab) -> List<Text> { tab.texts(css(".remark text")) }
