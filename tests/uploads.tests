// Uploads, on the desktop disk with its default rounds of 500ms.

import playback { Settings, Volume }
import random
import sim
import ./helpers { pass_round, play_through }

test "a canceled upload can't write into its replacement" {
  var volume = Volume.new(playback.desktop_disk())
  first = volume.create("x", 8, 1000)
  expect volume.write(first, "AAAA") == 4
  volume.remove("x")
  second = volume.create("x", 8, 1000)
  expect volume.write(second, "BBBB") == 4
  expect volume.write(first, "AAAA") fails :canceled

  _ = pass_round(edit volume)
  expect not volume.is_ready("x") and volume.write(second, "CCCC") == 4
  _ = pass_round(edit volume)
  expect volume.is_ready("x") and play_through(edit volume, "x").tracks[0] == "BBBBCCCC".bytes
}

test "an upload is answered as usual until its file is removed, and then always as canceled" {
  var volume = Volume.new(playback.desktop_disk())
  upload = volume.create("y", 8, 1000)
  expect volume.create("y", 8, 1000) fails :name_taken
  expect volume.write(upload, "12345678") == 8
  _ = pass_round(edit volume)
  expect volume.write(upload, "9") fails :too_many_bytes
  expect volume.write(upload, "") == 0

  late = each("", "1234", "123456789")
  volume.remove("y")
  expect volume.write(upload, late) fails :canceled
  _ = volume.create("y", 8, 1000)
  expect volume.write(upload, late) fails :canceled
}

test "slow captions take a sector for each block" {
  var volume = Volume.new(playback.desktop_disk())
  room = volume.free_bytes()
  captions = volume.create("captions", 100_000, 20)
  expect volume.free_bytes() == room - 5_120_000
  expect volume.write(captions, List.filled(100_000, u8(1))) == 100_000
}

test "an upload's buffer is rounded up to a sector, and counts each block's padding" {
  var volume = Volume.new(playback.desktop_disk(), Settings { upload_buffer: 1025 })
  captions = volume.create("captions", 100_000, 20)
  offer = List.filled(100, u8(1))
  expect volume.write(captions, offer) == 30
  expect volume.write(captions, offer) == 0
  _ = pass_round(edit volume)
  expect volume.write(captions, offer) == 30
}

test "an upload asks for memory only as it takes bytes, up to its buffer" (seed: u64) {
  var rng = random.new(seed)
  upload_buffer = [1 + rng.below(100_000), 16 << 20, Int.max_value()][rng.below(3)]
  var volume = Volume.new(playback.desktop_disk(), Settings { upload_buffer })

  // A block has at least a sector of bytes, so its padding at most doubles them.
  rate = 1024 + rng.below(1 << rng.below(22))
  size = 1_000_000 + rng.below(100_000_000)
  var uploads = List<playback.UploadId>()
  var allocated = sim.bytes_allocated(() => uploads.push(volume.create("film", size, rate)))
  expect allocated < 4000

  bytes = List.filled(1 << 15, u8(1))
  var taken = 0
  for _ in 0..30 {
    offered = bytes[..rng.below(1 << rng.below(16))]
    allocated += sim.bytes_allocated(() => { taken += volume.write(uploads[0], offered) })

    // This counts what has been freed, so a list that doubles comes to four times its size.
    expect allocated < 4000 + 4 * min(2 * taken, upload_buffer)
    if rng.below(3) == 0 { _ = pass_round(edit volume) }
  }
}
