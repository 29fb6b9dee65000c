import test_tabs { BoundingBox, css, open_blank_tab, wait }
import ./helpers { Silence, character_in, drawn, drum_at, drum_selector, open_board }
import ./ink { free_edge }
import ./leaf
import ./speaker { Speaker }

with Speaker = Silence {}

// What's drawn of a drum's loose flaps, from the back to the front, such as "top of A".
fn loose_halves(shown: Drum) -> List<Text> {
  loose_faces(shown).map(face => {
    "{if pose.shows_front(face.step) { "top" } else { "bottom" }} of {flaps.text([face.flap])}"
  })
}

test "a falling flap shows the top of the old letter, and then the bottom of the new one" {
  var shown = Drum(1), seen = List<Text>()
  shown.push()
  while not shown.is_still() {
    _ = shown.tick(none)
    for half in loose_halves(shown) {
      if seen.last() != half { seen.push(half) }
    }
  }

  expect seen == ["top of A", "bottom of B"]
}

test "the flap that sticks out furthest is drawn in front" {
  var shown = Drum(1)
  for _ in 0..2 { shown.push() }
  while shown.loose.size < 2 { _ = shown.tick(none) }
  expect shown.loose[1].angle < leaf.hanging / 2.0
  expect loose_halves(shown) == ["top of B", "top of A"]
}

test "at rest, each of the 40 characters is drawn whole" with test_tabs {
  tab = open_board("/?to=ABCDEFGHIJKL,MNOPQRSTUVWX,YZ0123456789,.-%20%27")
  expect [1, 2, 3, 4].map(row => copy drawn(tab, row)[4..16])
    == ["ABCDEFGHIJKL", "MNOPQRSTUVWX", "YZ0123456789", ".- '        "]
  expect character_in(tab, ".cutaway") == "A"
  expect tab.count(css(".ink[fill-opacity='1']")) == 2 * 91 and tab.count(css(".ink")) == 2 * 91
}

test "on the page, a tapped flap leans, falls through level, and lands on its back" with test_tabs {
  tab = open_board()
  tab.set_frame_rate(250)
  tab.press_in(css("#board"), "space")
  var has_leaned = false, seen = List<Text?>(), heights = List<F64>()
  for _ in 0..150 {
    wait(4ms)
    if tab.attribute(drum_at(1, 5, inside: ".top .ink"), "transform") != "scale(1 1)" {
      has_leaned = true
    }

    if tab.count(drum_at(1, 5, inside: ".loose .ink")) == 0 { continue }

    half = tab.attribute(drum_at(1, 5, inside: ".loose .ink"), "d")
    if seen.last() != some(half) { seen.push(half) }
    heights.push(free_edge(tab.attribute(drum_at(1, 5, inside: ".loose .plate"), "d") else ""))
  }

  expect has_leaned
  expect seen == [some(lettering.top_halves[1]), some(lettering.bottom_halves[2])]
  expect heights[0] < -35.0 and heights.any(y => y.abs() < 5.0) and heights.has(40.0)
}

// These are in the picture's units, from the middle of a hinge.
data Edges { half_width: F64, top: F64, bottom: F64 }

// A drum's well is 58 units wide, and begins 44 above its hinge. A flap's border adds a little.
fn is_at(box: BoundingBox, well: BoundingBox, edges: Edges) -> Bool {
  scale = well.width / 58.0
  (left, top) = ((box.x - well.x) / scale - 29.0, (box.y - well.y) / scale - 44.0)
  errors = [
    left + edges.half_width,
    left + box.width / scale - edges.half_width,
    top - edges.top,
    top + box.height / scale - edges.bottom,
  ]

  errors.all(error => error.abs() <= 0.5)
}

test "in a browser, each resting half fills its own side of the hinge" with test_tabs {
  set_time_limit(120s)
  tab = open_blank_tab()
  tab.resize(each(1400, 360), 900)
  tab.visit("/?to=HFHHHHHHHHHH")
  tab.set_frame_rate(10)
  wait(4s)

  // There are 90 drums on the board, and one in the cutaway.
  wells = tab.bounding_boxes(css(".well"))
  (tops, bottoms) =
    (tab.bounding_boxes(css(".top .plate")), tab.bounding_boxes(css(".bottom .plate")))
  expect (wells.size, tops.size, bottoms.size) == (91, 91, 91)
  for i, well in wells {
    expect is_at(tops[i], well, Edges { half_width: 27.0, top: -40.0, bottom: 0.0 })
    expect is_at(bottoms[i], well, Edges { half_width: 27.0, top: 0.0, bottom: 40.0 })
  }

  // An H is 26 by 52, and half of the pen's 7.4 goes all round that.
  for drum in [drum_selector(1, 5), drum_selector(5, 16), ".cutaway"] {
    well = tab.bounding_box(css("{drum} .well"))
    top = tab.bounding_box(css("{drum} .top .ink"))
    bottom = tab.bounding_box(css("{drum} .bottom .ink"))
    expect is_at(top, well, Edges { half_width: 16.7, top: -29.7, bottom: 0.0 })
    expect is_at(bottom, well, Edges { half_width: 16.7, top: 0.0, bottom: 29.7 })
  }

  // An H would look the same in a mirror, but both halves of an F begin at its stem.
  well = tab.bounding_box(drum_at(1, 6, inside: ".well"))
  for half in tab.bounding_boxes(drum_at(1, 6, inside: ".ink")) {
    expect ((half.x - well.x) * 58.0 / well.width - 29.0).is_near(-14.7, 0.5)
  }
}
