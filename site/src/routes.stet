// The built-in lists of destinations.
import ./departure { Destination, Destinations }

pub const trains: Destinations = [
  "AMSTERDAM", "VENEZIA", "KOBENHAVN", "LISBOA", "ST. PANCRAS", "BUDAPEST", "MARSEILLE", "ISTANBUL",
  "EDINBURGH", "PRAHA", "BARCELONA", "STOCKHOLM", "WIEN", "PARIS NORD", "LJUBLJANA", "NAPOLI",
  "HAMBURG", "WARSZAWA", "INVERNESS", "BRUXELLES", "OSLO", "ST. MORITZ", "BORDEAUX", "ZAGREB",
  "BERLIN HBF", "PENZANCE", "ROMA TERMINI", "SALZBURG", "NARVIK", "HELSINKI", "THESSALONIKI",
  "PORTO",
].map(Destination.named)
