import ./geometry { Geometry }
import ./samples { small_disk }

fn spend(edit disk: Disk, span: Span) -> Int {
  start = disk.clock
  var bytes = List.filled(span.count * sector_size, u8(0))
  disk.read(span, edit bytes)
  disk.clock - start
}

test "a typical disk follows the platter" {
  geometry = Geometry.new(small_disk())
  zone = geometry.zones[0]
  var disk = Disk.new(geometry.timing, :typical)

  // The next sectors are right under the head, but reading them again takes a whole turn.
  expect spend(edit disk, Span { zone, offset: 0, count: 10 }) == 1000
  expect spend(edit disk, Span { zone, offset: 10, count: 10 }) == 1000
  expect spend(edit disk, Span { zone, offset: 10, count: 10 }) == 10_000

  // This one goes on to a second track.
  expect spend(edit disk, Span { zone, offset: 20, count: 100 }) == 10_000 + 1000

  // The arm reaches track 9 at 25,240us, and that track's first sector comes round at 29,000us.
  expect disk.clock == 23_000
  expect spend(edit disk, Span { zone, offset: 900, count: 1 }) == 6000 + 100
}

test "a worst-case disk takes all of its stated time" {
  geometry = Geometry.new(small_disk())
  var disk = Disk.new(geometry.timing, :worst)
  span = Span { zone: geometry.zones[2], offset: 0, count: 1 }
  expect spend(edit disk, span) == 2000 + 82 * 30 + 10_000 + 500
  expect spend(edit disk, span) == 2000 + 10_000 + 500
}

test "it counts the time that it reads and writes, and not the time that it idles" {
  geometry = Geometry.new(small_disk())
  var disk = Disk.new(geometry.timing, :worst)
  span = Span { zone: geometry.zones[0], offset: 0, count: 1 }
  _ = spend(edit disk, span)
  disk.idle_until(50_000)
  for _ in 0..2 { disk.write(span, List.filled(512, u8(1))) }
  expect (disk.time_reading, disk.time_writing, disk.clock) == (12_100, 24_200, 74_200)
}

type Place = Int where 0 <= it <= 300
type Length = Int where 1 <= it <= 100
data Write { zone: Bool, offset: Place, count: Length, seed: u8 }
type Writes = List<Write> where it.size <= 6

test "it holds what a plain array would" (writes: Writes) {
  geometry = Geometry.new(small_disk())
  var disk = Disk.new(geometry.timing, :typical)
  var plain = [List.filled(400 * 512, u8(0)), List.filled(400 * 512, u8(0))]
  for write in writes {
    bytes = List.filled_by(write.count * 512, i => u8((i + Int(write.seed)) % 251))
    zone = geometry.zones[Int(write.zone)]
    disk.write(Span { zone, offset: write.offset, count: write.count }, bytes)
    plain[Int(write.zone)][write.offset * 512..][..bytes.size].copy_from(bytes)
  }

  for index, expected in plain {
    var found = List.filled(expected.size, u8(9))
    disk.read(Span { zone: geometry.zones[index], offset: 0, count: 400 }, edit found)
    expect found == expected
  }
}
