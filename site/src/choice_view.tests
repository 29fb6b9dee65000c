import test_tabs { BrowserTab, css, wait }
import ./helpers { Silence, drawn, open_board, post_timetable }
import ./samples { timetable_b }
import ./speaker { Speaker }

with test_tabs, Speaker = Silence {}

fn said(tab: BrowserTab) -> List<Text> { tab.texts(css(".choice h2, .choice p")) }

fn listed(tab: BrowserTab) -> List<Text> { tab.texts(css(".choice li")) }

test "the counts follow the drums, and then stay as they were at the choice" {
  tab = open_board()
  tab.press_in(css("#board"), "down")
  expect said(tab)
    == ["How row 2 chooses", "It was given VENEZIA. Disturb it, and it picks its own."]
  expect listed(tab) == [
    "VENEZIA 0 flips",
    "PENZANCE 82 flips",
    "AMSTERDAM 92 flips",
    "WARSZAWA 110 flips",
    "BERLIN HBF 114 flips",
  ]
  expect tab.count(css(".chosen")) == 1

  // The longest bar is full, and 82 is 71% of 114.
  expect tab.attribute(css(".choice li:nth-child(2) .track span"), "style")?.contains("width: 71%")
    == true

  // One flip on each of the seven letters turns VENEZIA into WFOF0JB.
  for _ in 0..7 {
    tab.press("space")
    tab.press("right")
  }

  wait(300ms)
  expect said(tab)[1] == "When it slows, it will take whichever is nearest."
  expect tab.count(css(".chosen")) == 0
  counts: List<Text> = [
    "AMSTERDAM 85 flips",
    "BRUXELLES 109 flips",
    "WIEN 122 flips",
    "BARCELONA 142 flips",
    "WARSZAWA 143 flips",
  ]
  expect listed(tab) == counts

  wait(5s)
  expect said(tab)[1] == "It chose AMSTERDAM, 85 flips away."
  expect listed(tab) == counts
  expect drawn(tab, 2) == "0906AMSTERDAM    6"
}

test "a timetable's choices have their times and platforms" {
  tab = open_board()
  post_timetable(tab, timetable_b)
  tab.press_in(css("#board"), "left")
  tab.press("space")
  wait(2s)
  expect said(tab)[1] == "It chose 10:01 BATH 2, 1 flip away."
  expect listed(tab) == ["10:01 BATH 2 1 flip", "10:02 BATH 1 1 flip", "10:00 BATH 1 39 flips"]
}

test "a blank row has its counts, but has chosen none of them" {
  tab = open_board()
  post_timetable(tab, "0:00, A")
  tab.press_in(css("#board"), "down")
  expect said(tab)[1] == "It's blank. Disturb it, and it picks a departure."

  // Each 0 is 27 flips from a blank.
  expect listed(tab) == ["00:00 A 109 flips"] and tab.count(css(".chosen")) == 0
}
