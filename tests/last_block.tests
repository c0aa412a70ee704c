// Where a file ends, on the desktop disk with its default rounds of 500ms.

import playback { Volume }
import ../src/samples { contents }
import ./helpers { Block, run, store }

// The rounds of one lap of a file whose blocks have these sizes.
fn lap_of(sizes: [Int]) -> List<List<Block>> {
  List.filled_by(sizes.size, i => {
    [Block { track: 0, offset: sizes[..i].sum(), size: sizes[i], is_last: i == sizes.size - 1 }]
  })
}

test "a sound that's cut to whole rounds loops without a silent one" {
  var volume = Volume.new(playback.desktop_disk())
  room = volume.free_bytes()
  store(edit volume, "sound", contents(16_538, 0), 11_025, in_rounds: 1)
  show = volume.play("sound", is_looping: true)
  _ = run(edit volume, 1)
  for _ in 0..3 { expect run(edit volume, 3) == lap_of([5513, 5512, 5513]) }

  expect volume.free_bytes() == room - 16_896 and volume.status(show)?.length == 1.5s
  expect volume.jump(show, 1.5s) fails :bad_position
}

test "a short last block takes a whole round, and a jump past its last byte still plays it" {
  var volume = Volume.new(playback.desktop_disk())
  store(edit volume, "clip", contents(1_200_000, 0), 1_000_000)
  show = volume.play("clip", is_looping: true)
  expect volume.status(show)?.length == 1.5s
  lap = lap_of([500_000, 500_000, 200_000])
  expect run(edit volume, 5) == [[], lap[0], lap[1], lap[2], lap[0]]

  volume.jump(show, 1.4s)
  expect run(edit volume, 2) == [[], lap[2]]
}

test "a file ends with its last byte, unless it's slower than a byte a round" {
  files: List<(Size, Int, List<Int>)> = [
    (5513, 11_025, [5513]),
    (2, 3, [2]),
    (2, 2, [1, 1]),
    (16_539, 11_025, [5513, 5512, 5513, 1]),
    (3, 1, [1, 0, 1, 0, 1, 0]),
  ]

  (size, rate, sizes) = files[each(0..files.size)]
  var volume = Volume.new(playback.desktop_disk())
  store(edit volume, "sound", contents(size, 0), rate, in_rounds: 1)
  show = volume.play("sound")
  expect volume.status(show)?.length == sizes.size * 500ms
  _ = run(edit volume, 1)
  expect run(edit volume, sizes.size) == lap_of(sizes) and not volume.is_playing(show)
}
