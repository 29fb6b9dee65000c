// The built-in lists of destinations.
import json { Json }
import ./departure { Destination, Destinations }

pub const trains: Destinations = [
  "AMSTERDAM", "VENEZIA", "KOBENHAVN", "LISBOA", "ST. PANCRAS", "BUDAPEST", "MARSEILLE", "ISTANBUL",
  "EDINBURGH", "PRAHA", "BARCELONA", "STOCKHOLM", "WIEN", "PARIS NORD", "LJUBLJANA", "NAPOLI",
  "HAMBURG", "WARSZAWA", "INVERNESS", "BRUXELLES", "OSLO", "ST. MORITZ", "BORDEAUX", "ZAGREB",
  "BERLIN HBF", "PENZANCE", "ROMA TERMINI", "SALZBURG", "NARVIK", "HELSINKI", "THESSALONIKI",
  "PORTO",
].map(Destination.named)

pub const ferries: Destinations = [
  "SANTORINI", "TOBERMORY", "ZANZIBAR", "STROMBOLI", "KEY WEST", "LOFOTEN", "NANTUCKET", "MADEIRA",
  "BORA BORA", "ISLE OF SKYE", "CAPRI", "NAOSHIMA", "TASMANIA", "GOTLAND", "CORSICA", "HVAR",
  "TORSHAVN", "LANZAROTE", "ST. KILDA", "PALAWAN", "CHILOE", "INISHMORE", "RAROTONGA", "ITHACA",
].map(Destination.named)

pub const daydreams: Destinations = [
  "ATLANTIS", "EL DORADO", "SHANGRI-LA", "THE MOON", "BACK TO BED", "AVALON", "LILLIPUT", "XANADU",
  "NEVERLAND", "LAST SUMMER", "CAMELOT", "CLOUD 9", "EMERALD CITY", "WONDERLAND", "UTOPIA", "HOME",
  "GRANDMA'S", "VALHALLA", "ARCADIA", "WORLD'S END", "BRIGADOON", "ANYWHERE", "SQUARE ONE", "THULE",
].map(Destination.named)

pub table Route | label: Str {
  trains        | "Trains"
  ferries       | "Ferries"
  daydreams     | "Daydreams"
  own           | "Your own"
}

Route is Json

pub table built_in(route: Route) -> Destinations? {
  :trains    => trains
  :ferries   => ferries
  :daydreams => daydreams
  :own       => none
}
