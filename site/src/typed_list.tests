fn names(typed: Str) -> List<Text> { read_list(typed).destinations.map(each => each.name()) }

test "case, accents and spacing are tidied without a note" {
  typed = "  Zürich \r\n\nŁódź\nGroße   Straße\nTromsø\nL’Aquila\nİzmir"
  expect names(typed) == ["ZURICH", "LODZ", "GROSSE STRAS", "TROMSO", "L'AQUILA", "IZMIR"]
  expect read_list(typed).notes == [:shortened("Große   Straße", "GROSSE STRAS")]
}

test "an accent may follow its letter, and any kind of space parts two words" {
  reading = read_list("Zu\u{308}rich\nLa\u{a0}Paz\nSan\u{3000}\tRemo")
  expect reading.destinations.map(each => each.name()) == ["ZURICH", "LA PAZ", "SAN REMO"]
  expect reading.notes.is_empty()
}

test "a name of twelve letters fits, and one of thirteen doesn't" {
  expect read_list("Thessaloniki").notes.is_empty()
  expect read_list("San Francisco").notes == [:shortened("San Francisco", "SAN FRANCISC")]
}

test "what isn't on the flaps is noted" {
  reading = read_list("東京\nBed & bath!\n🎉")
  expect reading.destinations.map(each => each.name()) == ["BED BATH"]
  expect reading.notes
    == [:left_out("東京"), :respelled("Bed & bath!", "BED BATH"), :left_out("🎉")]
}

test "a repeated name keeps its first place" {
  expect names("Oslo\nRome\nOSLO\nBern") == ["OSLO", "ROME", "BERN"]
}

test "no name is blank, and the names read back as themselves" (lines: List<Text>) {
  read = read_list(lines.join("\n")).destinations
  expect read.all(each => each.letters[0] != flaps.blank)
  expect read_list(read.map(each => each.name()).join("\n"))
    == Reading { destinations: read, notes: [] }
}

test "added names come after those that were typed, and none is there twice" (
  mine: List<Text>,
  theirs: List<Text>,
) {
  (typed, other) = (mine.join("\n"), theirs.join("\n"))
  expect names(extended(typed, read_list(other).destinations)) == names("{typed}\n{other}")
  expect extended(typed, read_list(typed).destinations) == typed
}

test "an accent that's typed as an apostrophe isn't dropped without a note" {
  expect read_list("L´Aquila").notes == [:respelled("L´Aquila", "L AQUILA")]
}

test "any character but a space or a letter's accent is spelled on the flaps, or is noted" {
  set_time_limit(120s)
  var unnoted = List<Char>()
  for code in 0..0x20000 {
    character = Char.of(code) else continue
    if not unicode.is_printable(character) or unicode.trim("{character}").is_empty() { continue }
    if unicode.mark_category(character) is not none { continue }

    reading = read_list("A{character}B")
    is_lost = reading.destinations.any(each => each.name() is "AB" | "A B")
    if is_lost and reading.notes.is_empty() { unnoted.push(character) }
  }

  expect unnoted == []
}
