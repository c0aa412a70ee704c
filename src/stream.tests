import ./blocks { Blocks }
import ./geometry { Geometry }
import ./samples { small_disk }
import ./space { FreeSpace }

test "a block stays in the buffer while the next one is read, even between laps" {
  geometry = Geometry.new(small_disk())
  var disk = Disk.new(geometry.timing, :typical), space = FreeSpace.new(geometry.zones)
  blocks = Blocks { size: 1300, rate: 6000, round: 100_000 }
  layout = Layout.place(blocks, :outer, geometry.timing, geometry.zones[0], edit space)
  for block in 0..3 {
    disk.write(layout.block_span(block), List.filled(1024, u8(block + 1)))
  }

  var stream = Stream.new(Playback(7), 1, Frozen.of(layout), disk, Playhead {
    length: 3,
    block: 0,
    is_looping: true,
  })

  var played = List<u8>(), cues = List<Cue>()
  stream.load(edit disk)
  for block in 0..3 {
    stream.play((cue, bytes) => {
      cues.push(cue)
      played.extend(bytes)
    })

    playing = stream.half_start()
    stream.set_playhead(stream.playhead.advanced())
    stream.load(edit disk)
    expect stream.buffer[playing..][..1024] == List.filled(1024, u8(block + 1))
  }

  expect played == List.filled(600, u8(1)) + List.filled(600, u8(2)) + List.filled(100, u8(3))
  expect cues.map(cue => (Int(cue.offset), cue.is_last)) == [(0, false), (600, false), (1200, true)]
  expect cues.all(cue => cue.playback == Playback(7) and cue.track == 1)
  expect stream.buffer.size == 2048
}
