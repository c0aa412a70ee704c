// Uploads, on the desktop disk with its default rounds of 500ms.

import playback { Volume }

fn pass_round(edit volume: Volume) {
  _ = volume.run_round((_, _) => {})
}

fn play_through(edit volume: Volume, name: Str) -> List<u8> {
  show = volume.play(name)
  var played = List<u8>()
  while volume.is_playing(show) { _ = volume.run_round((_, bytes) => played.extend(bytes)) }
  played
}

test "a canceled upload can't write into its replacement" {
  var volume = Volume.new(playback.desktop_disk())
  first = volume.create("x", 8, 1000)
  expect volume.write(first, "AAAA") == 4
  volume.remove("x")
  second = volume.create("x", 8, 1000)
  expect volume.write(second, "BBBB") == 4
  expect volume.write(first, "AAAA") fails :canceled

  pass_round(edit volume)
  expect not volume.is_ready("x") and volume.write(second, "CCCC") == 4
  pass_round(edit volume)
  expect volume.is_ready("x") and play_through(edit volume, "x") == "BBBBCCCC".bytes
}

test "an upload is answered as usual until its file is removed, and then always as canceled" {
  var volume = Volume.new(playback.desktop_disk())
  upload = volume.create("y", 8, 1000)
  expect volume.create("y", 8, 1000) fails :name_taken
  expect volume.write(upload, "12345678") == 8
  pass_round(edit volume)
  expect volume.write(upload, "9") fails :too_many_bytes
  expect volume.write(upload, "") == 0

  late = each("", "1234", "123456789")
  volume.remove("y")
  expect volume.write(upload, late) fails :canceled
  _ = volume.create("y", 8, 1000)
  expect volume.write(upload, late) fails :canceled
}
