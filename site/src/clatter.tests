expect voices([]).is_empty()

test "a bounce is quieter than a fall, and each is heard on its own side" {
  heard = voices([Clack { column: 17, speed: 10.0 }, Clack { column: 0, speed: 32.0 }])
  expect heard.map(voice => voice.pan) == [-0.7, 0.7]
  expect heard[0].volume > 3.0 * heard[1].volume
}

test "a whole board is louder than one drum, but is played by a few voices" {
  fall = Clack { column: 3, speed: 40.0 }
  crowd = voices(List.filled(500, fall))
  expect crowd.size == 3
  expect crowd.all(voice => voices([fall])[0].volume < voice.volume <= 1.0)
}

test "a clack doesn't clip, and has died away by its end" {
  levels = waveform().map(level => F64(level).abs())
  expect 0.4 < (levels.max() else 0.0) <= 1.0
  expect levels[levels.size - 50..].all(level => level < 0.002)
}
