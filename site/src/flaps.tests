fn line(word: Str) -> List<Flap> { word.chars.list().filter_map(of) }

expect characters.size == count
expect text([blank, digit(0), digit(9)]) == " 09"
expect of('a') is none and of('Ł') is none

test "each character is on just one flap" (flap: Flap) { expect line(text([flap])) == [flap] }

test "the letter just behind is a whole turn away, less one" {
  expect total_flips(line("A"), line("B")) == 1
  expect total_flips(line("B"), line("A")) == 39
  expect total_flips(line("'"), line(" ")) == 1
  expect total_flips(line("Q"), line("Q")) == 0
}

test "a line's flips are the sum of its drums' flips" {
  // R to O is 37, O to S is 4, M to L is 39, and E to O is 10.
  expect total_flips(line("ROME"), line("OSLO")) == 90
  expect total_flips(line("OSLO"), line("ROME")) == 70
}
