import ./departure { Platform }

const noon = Service { time: 12 * 60, platform: Platform.numbered(1) }

fn showing(name: Str) -> Start {
  shown = Departure { service: noon, destination: Destination.named(name) }.line()
  Start { shown, service: noon }
}

fn chosen(shown: Str, names: [Str]) -> Text {
  names[nearest(showing(shown), names.map(Destination.named))]
}

test "flips are counted forward, so a name that's one letter behind is far away" {
  expect chosen("BBB", ["ABB", "KKK"]) == "KKK"
}

test "it's the total that counts, and not the drum with furthest to go" {
  expect chosen("AAA", ["HHH", "AAT"]) == "AAT"
}

test "drums that have to go blank count too" {
  expect chosen("ROMEO", ["ROME", "SPNFP"]) == "SPNFP"
}

test "a tie goes to the earlier name in the list" {
  expect chosen("AA", ["ZZ", "CA", "AC", "BB"]) == "CA"
  expect chosen("AA", ["ZZ", "BB", "AC", "CA"]) == "BB"
}

test "a wrong time or platform adds its flips to every destination" {
  late = Start {
    ..showing("AA"),
    service: Service { time: 12 * 60 + 3, platform: Platform.numbered(2) },
  }

  expect late.flips_to(Destination.named("AA")) == 4
  expect late.flips_to(Destination.named("AC")) == 6
}

type Letter = a | b | c

// With so few letters, there are many ties.
test "the ranking begins with the destination that a row would choose" (
  first: (Letter, Letter),
  others: List<(Letter, Letter)>,
) {
  names = ([first] + others).map(((x, y)) => Destination.named((x.name + y.name).upper_ascii()))
  start = showing("BB")
  expect ranking(start, names)[0].destination == names[nearest(start, names)]
}
