import ./blocks { Blocks }
import ./geometry { Geometry }
import ./samples { contents, small_disk }
import ./space { FreeSpace }

fn slow_disk() -> Disk { Disk.new(Geometry.new(small_disk()).timing, :worst) }

// The file starts 10 sectors before the end of the first zone, so most have two runs.
fn start_upload(size: Int, rate: Int, buffer_size: Int) -> Upload {
  geometry = Geometry.new(small_disk())
  var space = FreeSpace.new(geometry.zones)
  _ = space.allocate(1, 2990, :outer, _ => true)
  blocks = Blocks { size, rate, round: 100_000 }
  layout = Layout.place(blocks, :outer, geometry.timing, geometry.zones[0], edit space)
  Upload.new("film", Frozen.of(layout), buffer_size)
}

test "an upload takes no more than its buffer holds" {
  var upload = start_upload(5000, 10_240, 2048), disk = slow_disk()
  bytes = contents(5000, 0)
  expect upload.receive(bytes) == 2048 and upload.receive(bytes[2048..]) == 0
  upload.flush(edit disk, 1_000_000)
  expect upload.receive(bytes[2048..]) == 2048 and not upload.is_complete()
}

test "a write is cut to the time that's left" {
  // The seek and the turn take 12,870us, a sector 100us, and a second one may need a track switch.
  (deadline, sectors) = each((-5, 0), (12_969, 0), (12_970, 1), (14_069, 1), (14_170, 3))
  var upload = start_upload(5000, 10_240, 8192), disk = slow_disk()
  _ = upload.receive(contents(5000, 0))
  upload.flush(edit disk, deadline)
  expect upload.written_sectors == sectors and disk.clock <= max(deadline, 0)
}

test "each block reaches its place, however the bytes arrive" {
  (size, rate) = each((1, 1), (30, 3), (9000, 5120), (9001, 5121), (9000, 13_337), (700, 90_000))
  var upload = start_upload(size, rate, each(1, 1500, 1 << 20)), disk = slow_disk()
  piece = each(97, 512, 9001)
  bytes = contents(size, 1)
  for _ in 0..400 {
    _ = upload.receive(bytes[upload.received..].first_items(piece))
    upload.flush(edit disk, disk.clock + 16_000)
  }

  expect upload.is_complete()
  var found = List<u8>(), buffer = List.filled(upload.layout.block_sectors * 512, u8(0))
  for block in 0..upload.layout.block_count {
    disk.read(upload.layout.block_span(block), edit buffer)
    due = min(size, ((block + 1) * rate).ceil_div(10))
    found.extend(buffer[..due - found.size])
  }

  expect found == bytes
}
