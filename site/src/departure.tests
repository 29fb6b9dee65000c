fn spelled(time: MinuteOfDay, name: Str, platform: Platform) -> Text {
  departure = Departure {
    service: Service { time, platform },
    destination: Destination.named(name),
  }

  flaps.text(departure.line())
}

expect spelled(9 * 60 + 5, "ROME", 7) == "0905ROME         7"
expect spelled(23 * 60 + 59, "SAN GIOVANNI", 10) == "2359SAN GIOVANNI10"
expect Service { time: 5, platform: 1 }.clock() == "00:05"
expect Destination.named("LA PAZ").name() == "LA PAZ"
