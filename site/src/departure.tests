fn spelled(time: MinuteOfDay, name: Str, platform: Platform) -> Text {
  departure = Departure { slot: Slot { time, platform }, destination: Destination.named(name) }

  flaps.text(departure.line())
}

expect spelled(9 * 60 + 5, "ROME", Platform.numbered(7)) == "0905ROME         7"
expect spelled(23 * 60 + 59, "SAN GIOVANNI", Platform.numbered(10)) == "2359SAN GIOVANNI10"
expect spelled(0, "WIEN", Platform {}) == "0000WIEN          "
expect Slot { time: 5, platform: Platform.numbered(1) }.clock() == "00:05"
expect Destination.named("LA PAZ").name() == "LA PAZ"

// The claims are about places on the drum, and this ties those to the characters.
test "the figures on the drums are those that a screen reader is given" (slot: Slot) {
  expect spelled(slot.time, "ROME", slot.platform)
    == "{slot.clock().replace(":", "")}ROME        {slot.platform.name().pad_start(2)}"
}

test "a numbered platform is named by its number" {
  for number in 1..=99 { expect Platform.numbered(number).name() == "{number}" }
}
