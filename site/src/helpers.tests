// What the page tests share.
import test_tabs { BrowserTab, becomes_true, css, open_tab, wait }
import ./clatter { Voice }
import ./departure
import ./ink { Ink, picture }
import ./speaker { Speaker }
import ./specimen { recognize }

// With the real speaker, any test that clicks would need Chromium.
pub data Silence {}

pub Silence is Speaker {
  fn wake(self) {}
  fn play(self, _voices: [Voice]) {}
}

// Opens the page, and waits for the board to spell its first departures.
pub fn open_board(address: Str = "/") -> BrowserTab {
  tab = open_tab(address)
  tab.set_frame_rate(20)
  wait(4s)
  tab
}

fn ink_of(tab: BrowserTab, half: Str) -> Ink {
  target = css("{half} .ink")
  Ink(tab.attribute(target, "d") else "", transform: tab.attribute(target, "transform") else "")
}

// The character that a drum's two halves make, as they're drawn, or "?" if they don't make one.
pub fn character_in(tab: BrowserTab, drum: Str) -> Text {
  recognize(picture(ink_of(tab, "{drum} .top"), ink_of(tab, "{drum} .bottom")))
}

pub fn halves(tab: BrowserTab, row: Int, column: Int) -> Text {
  character_in(tab, "#drum-{row}-{column}")
}

// What a row's drawing spells, with "?" for a character whose halves don't match.
pub fn drawn(tab: BrowserTab, row: Int) -> Text {
  List.filled_by(departure.width, column => halves(tab, row, column)).join("")
}

pub fn remarks(tab: BrowserTab) -> List<Text> { tab.texts(css(".remark text")) }

pub fn all_drawn(tab: BrowserTab) -> List<Text> { [0, 1, 2, 3, 4].map(row => drawn(tab, row)) }

pub const timetable_field = "Your departures, one on each line"

// Puts a timetable up, and waits for the board to spell it.
pub fn post_timetable(tab: BrowserTab, typed: Str) {
  tab.click("Timetable")
  tab.type(timetable_field, "")
  tab.paste(timetable_field, typed)
  tab.click("Put on the board")
  wait(4s)
}

pub fn press_keys(tab: BrowserTab, keys: Str) {
  tab.focus(css("#board"))
  for key in keys.words() { tab.press(key) }
}

pub fn is_moving(tab: BrowserTab) -> Bool {
  tab.count(css("#board .loose .plate, .remark.disturbed, .remark.hunting")) > 0
}

pub fn wait_for_rest(tab: BrowserTab) { expect becomes_true(15s, () => not is_moving(tab)) }
