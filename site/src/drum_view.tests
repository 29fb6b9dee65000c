import ./leaf

// What's drawn of a drum's loose flaps, from the back to the front, such as "top of A".
fn loose_halves(shown: Drum) -> List<Text> {
  loose_faces(shown).map(face => {
    "{if pose.shows_front(face.step) { "top" } else { "bottom" }} of {flaps.text([face.flap])}"
  })
}

test "a falling flap shows the top of the old letter, and then the bottom of the new one" {
  var shown = Drum(1), seen = List<Text>()
  shown.push()
  while not shown.is_still() {
    _ = shown.tick(none)
    for half in loose_halves(shown) {
      if seen.last() != half { seen.push(half) }
    }
  }

  expect seen == ["top of A", "bottom of B"]
}

test "the flap that sticks out furthest is drawn in front" {
  var shown = Drum(1)
  for _ in 0..2 { shown.push() }
  while shown.loose.size < 2 { _ = shown.tick(none) }
  expect shown.loose[1].angle < leaf.hanging / 2.0
  expect loose_halves(shown) == ["top of B", "top of A"]
}
