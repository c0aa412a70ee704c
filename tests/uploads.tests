// Uploads that are canceled or replaced, on the desktop disk with its default rounds of 500ms.

import playback { Volume }

fn pass_round(edit volume: Volume) {
  _ = volume.run_round((_, _) => {})
}

fn play_through(edit volume: Volume, name: Str) -> List<u8> {
  show = volume.play(name)
  var played = List<u8>()
  while volume.is_playing(show) { _ = volume.run_round((_, bytes) => played.extend(bytes)) }
  played
}

test "a canceled upload can't write into its replacement" {
  var volume = Volume.new(playback.desktop_disk())
  volume.create("x", 8, 1000)
  expect volume.write("x", "AAAA") == 4
  volume.remove("x")
  volume.create("x", 8, 1000)
  expect volume.write("x", "BBBB") == 4
  expect volume.write("x", "AAAA") fails _  // This is the first sender again.

  pass_round(edit volume)
  expect not volume.is_ready("x") and volume.write("x", "CCCC") == 4
  pass_round(edit volume)
  expect volume.is_ready("x") and play_through(edit volume, "x") == "BBBBCCCC".bytes
}
