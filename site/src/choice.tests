import ./departure { Destination, Platform, Slot }

const noon = Slot { time: 12 * 60, platform: Platform.numbered(1) }

fn at_noon(name: Str) -> Departure {
  Departure { slot: noon, destination: Destination.named(name) }
}

fn showing(name: Str) -> Start { Start { shown: at_noon(name).line() } }

fn chosen(shown: Str, names: [Str]) -> Text { names[nearest(showing(shown), names.map(at_noon))] }

test "flips are counted forward, so a name that's one letter behind is far away" {
  expect chosen("BBB", ["ABB", "KKK"]) == "KKK"
}

test "it's the total that counts, and not the drum with furthest to go" {
  expect chosen("AAA", ["HHH", "AAT"]) == "AAT"
}

test "drums that have to go blank count too" {
  expect chosen("ROMEO", ["ROME", "SPNFP"]) == "SPNFP"
}

test "a tie goes to the earlier name in the list" {
  expect chosen("AA", ["ZZ", "CA", "AC", "BB"]) == "CA"
  expect chosen("AA", ["ZZ", "BB", "AC", "CA"]) == "BB"
}

test "a wrong time or platform adds its flips to every destination" {
  slot = Slot { time: 12 * 60 + 3, platform: Platform.numbered(2) }
  expect showing("AA").flips_to(Departure { ..at_noon("AA"), slot }) == 4
  expect showing("AA").flips_to(Departure { ..at_noon("AC"), slot }) == 6
}

type Letter = a | b | c

// With so few letters, there are many ties.
test "the ranking begins with the destination that a row would choose" (
  first: (Letter, Letter),
  others: List<(Letter, Letter)>,
) {
  names = ([first] + others).map(((x, y)) => at_noon((x.name + y.name).upper_ascii()))
  start = showing("BB")
  expect ranking(start, names)[0].option == names[nearest(start, names)]
}
