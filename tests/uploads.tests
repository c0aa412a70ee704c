// Uploads that are canceled or replaced, on the desktop disk with its default rounds of 500ms.

import playback { Volume }

fn pass_round(edit volume: Volume) {
  _ = volume.run_round((_, _) => {})
}

fn play_through(edit volume: Volume, name: Str) -> List<u8> {
  show = volume.play(name)
  var played = List<u8>()
  while volume.is_playing(show) { _ = volume.run_round((_, bytes) => played.extend(bytes)) }
  played
}

test "a canceled upload can't write into its replacement" {
  var volume = Volume.new(playback.desktop_disk())
  first = volume.create("x", 8, 1000)
  expect volume.write(first, "AAAA") == 4
  volume.remove("x")
  second = volume.create("x", 8, 1000)
  expect volume.write(second, "BBBB") == 4
  expect volume.write(first, "AAAA") fails :canceled

  pass_round(edit volume)
  expect not volume.is_ready("x") and volume.write(second, "CCCC") == 4
  pass_round(edit volume)
  expect volume.is_ready("x") and play_through(edit volume, "x") == "BBBBCCCC".bytes
}
