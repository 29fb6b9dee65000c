expect [0, 1, 2, 3, 4].map(n => slot_of(n).clock()) == ["00:00", "00:06", "00:10", "00:17", "00:22"]
expect [0, 1, 6, 7, 10].map(next_train) == [0, 1, 1, 2, 2]

// The day's last train is followed by the next day's first.
expect [287, 288].map(n => slot_of(n).clock()) == ["23:55", "00:01"]

test "a new train passes over the places that are on the board, if there are others" {
  places = ["ROME", "OSLO", "NICE"].map(Destination.named)
  expect newcomer(places, places[1..], 4).name() == "ROME"
  expect newcomer(places, places, 4).name() == "OSLO"
}
