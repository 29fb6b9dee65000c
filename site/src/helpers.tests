// What the page tests share.
//
// Rows and drums count from 1 in every page test, as they do on the page. A name begins at drum 5.
import test_tabs { BrowserTab, becomes_true, css, open_blank_tab, open_tab, wait }
import ./clatter { Voice }
import ./departure
import ./ink { Ink, picture }
import ./speaker { Speaker }
import ./specimen { recognize }

// With the real speaker, any test that clicks would need Chromium.
pub data Silence {}

pub Silence is Speaker {
  fn wake(self) {}
  fn play(self, _voices: [Voice]) {}
}

// Opens the page, and waits for the board to spell its first departures.
pub fn open_board(address: Str = "/") -> BrowserTab {
  tab = open_tab(address)
  tab.set_frame_rate(20)
  wait(4s)
  tab
}

// Opens the page for a test that doesn't look at the drums, and so needs few frames.
pub fn open_window() -> BrowserTab {
  tab = open_tab("/")
  tab.set_frame_rate(1)
  tab
}

// Opens the page on a touch screen of this many pixels, and waits for the board to come to rest.
pub fn open_phone(width: Int, height: Int) -> BrowserTab {
  tab = open_blank_tab()
  tab.add_touch_screen()
  tab.resize(width, height)
  tab.visit("/")
  tab.set_frame_rate(10)
  wait_for_rest(tab)
  tab
}

// Opens the page for a visitor who has asked for less motion, whose board begins at rest.
pub fn open_with_reduced_motion(address: Str = "/") -> BrowserTab {
  tab = open_blank_tab()
  tab.set_reduced_motion(true)
  tab.visit(address)
  tab.set_frame_rate(10)
  tab
}

pub const every_row = [1, 2, 3, 4, 5]

pub fn drum_selector(row: Int, drum: Int) -> Text { "#drum-{row - 1}-{drum - 1}" }

// A drum, or what a selector finds inside it.
pub fn drum_at(row: Int, drum: Int, inside: Str = "") -> Text {
  css("{drum_selector(row, drum)} {inside}".trim())
}

pub fn row_part(row: Int, selector: Str) -> Text { css("#row-{row - 1} {selector}") }

pub fn lamp_at(row: Int) -> Text { row_part(row, ".bulb") }

fn ink_of(tab: BrowserTab, half: Str) -> Ink {
  target = css("{half} .ink")
  Ink(tab.attribute(target, "d") else "", transform: tab.attribute(target, "transform") else "")
}

// The character that a drum's two halves make, as they're drawn, or "?" if they don't make one.
pub fn character_in(tab: BrowserTab, drum: Str) -> Text {
  recognize(picture(ink_of(tab, "{drum} .top"), ink_of(tab, "{drum} .bottom")))
}

pub fn halves(tab: BrowserTab, row: Int, drum: Int) -> Text {
  character_in(tab, drum_selector(row, drum))
}

// What a row's drawing spells, with "?" for a character whose halves don't match.
pub fn drawn(tab: BrowserTab, row: Int) -> Text {
  List.filled_by(departure.width, column => halves(tab, row, column + 1)).join("")
}

pub fn all_drawn(tab: BrowserTab) -> List<Text> { every_row.map(row => drawn(tab, row)) }

pub fn name_in(tab: BrowserTab, row: Int) -> Text { drawn(tab, row)[4..16].trim() }

pub fn names(tab: BrowserTab) -> List<Text> { every_row.map(row => name_in(tab, row)) }

// What a row's lamp says, such as "ON TIME" or "COASTING".
pub fn lamp_words(tab: BrowserTab, row: Int) -> Text { all_lamp_words(tab)[row - 1] }

pub fn all_lamp_words(tab: BrowserTab) -> List<Text> { tab.texts(css(".lamp text")) }

// What a screen reader is told of a row.
pub fn read_out(tab: BrowserTab, row: Int) -> Text { all_read_out(tab)[row - 1] }

pub fn all_read_out(tab: BrowserTab) -> List<Text> { tab.texts(css("[aria-label=Departures] li")) }

pub const names_field = "Your destinations, one on each line"
pub const timetable_field = "Your departures, one on each line"
pub const post = "Put on the board"

// Puts a list up under "Your own", and waits for the board to spell it.
pub fn post_names(tab: BrowserTab, typed: Str) {
  tab.click("Your own")
  tab.type(names_field, typed)
  tab.click(post)
  wait(4s)
}

// Puts a timetable up, and waits for the board to spell it.
pub fn post_timetable(tab: BrowserTab, typed: Str) {
  tab.click("Timetable")
  tab.type(timetable_field, "")
  tab.paste(timetable_field, typed)
  tab.click(post)
  wait(4s)
}

pub fn press_keys(tab: BrowserTab, keys: Str) {
  tab.focus(css("#board"))
  for key in keys.words() { tab.press(key) }
}

pub fn is_moving(tab: BrowserTab) -> Bool {
  tab.count(css("#board .loose .plate, .lamp.disturbed, .lamp.hunting")) > 0
}

pub fn wait_for_rest(tab: BrowserTab) { expect becomes_true(15s, () => not is_moving(tab)) }

pub fn tap_and_rest(tab: BrowserTab, row: Int, drum: Int) {
  tab.click(drum_at(row, drum))
  wait_for_rest(tab)
}

pub fn press_and_rest(tab: BrowserTab, keys: Str) {
  press_keys(tab, keys)
  wait_for_rest(tab)
}

// Every line under the field or the link that's picked, with the one that counts what's typed.
pub fn notes(tab: BrowserTab) -> List<Text> { tab.texts(css(".notes p")) }

// Opens the link that a tab has just copied.
pub fn follow_copied_link(tab: BrowserTab, from: BrowserTab) {
  tab.visit("/?{(from.copied() else panic("nothing was copied")).cut('?').1 else ""}")
  wait(4s)
}
