// A file that's on its way to the disk. Its bytes wait in a ring buffer, already padded as they
// will be on the disk, until a round has time left over.

import ./disk { Disk }
import ./geometry { Count, Span, sector_size }
import ./layout { Layout }

pub type Upload {
  pub readonly name: Text,
  pub readonly file: Frozen<Layout>,
  pub readonly received: Size,  // In bytes of the file.
  block: Size,                  // The block that the next byte belongs to.

  // How far the ring has been filled, and how far it has been written out. Both count from the
  // start of the padded file.
  filled_bytes: Size,
  written_sectors: Size,
  ring: List<u8>,
}

pub fn Upload.new(take name: Text, take file: Frozen<Layout>, buffer_size: Int) -> Upload {
  require buffer_size >= 1

  sectors = min(buffer_size.ceil_div(sector_size), file.block_count * file.block_sectors)
  ring = List.filled(sectors * sector_size, u8(0))
  Upload { name, file, received: 0, block: 0, filled_bytes: 0, written_sectors: 0, ring }
}

// How many of the file's bytes haven't been received.
pub fn Upload.missing(self) -> Int { @file.blocks.size - @received }

pub fn Upload.is_complete(self) -> Bool {
  @missing() == 0 and @written_sectors * sector_size == @filled_bytes
}

// Takes as many of the bytes as there's room for, and returns how many that was.
pub fn Upload.receive(edit self, bytes: [u8]) -> Size {
  require bytes.size <= @missing()

  var taken: Size = 0
  while taken < bytes.size {
    room = @written_sectors * sector_size + @ring.size - @filled_bytes
    if room <= 0 { break }  // Padding can take it below 0.

    at = @filled_bytes % @ring.size
    block_end = @file.blocks.start(@block + 1)
    size = min(min(bytes.size - taken, block_end - @received), min(room, @ring.size - at))
    @ring[at..at + size].copy_from(bytes[taken..taken + size])
    taken += size
    @received += size
    @filled_bytes += size

    if @missing() == 0 {
      @filled_bytes = @filled_bytes.round_up(sector_size)
    } else if @received == block_end {
      @block += 1
      @filled_bytes = @block * @file.block_sectors * sector_size
    }
  }

  taken
}

// Writes what's waiting, but starts no write that could end after the deadline.
pub fn Upload.flush(edit self, edit disk: Disk, deadline: Int) {
  claim disk.has_only_written(old disk) and disk.clock <= max(deadline, old disk.clock)

  ring_sectors = @ring.size / sector_size
  while @written_sectors < @filled_bytes / sector_size {
    at = @written_sectors % ring_sectors
    run = @file.rest_of_run(@written_sectors)
    waiting = @filled_bytes / sector_size - @written_sectors
    wanted = Span { ..run, count: min(run.count, min(waiting, ring_sectors - at)) }
    span = part_in_time(disk, wanted, deadline) else return
    disk.write(span, @ring[at * sector_size..][..span.count * sector_size])
    @written_sectors += span.count
  }
}

// The longest start of the span that the disk is sure to finish by the deadline.
fn part_in_time(disk: Disk, span: Span, deadline: Int) -> Span? {
  claim if result is some(part) { is_in_time(disk, part, deadline) }

  var fits = 0, too_many = span.count + 1
  while fits + 1 < too_many {
    invariant fits == 0 or is_in_time(disk, Span { ..span, count: fits }, deadline)

    count = (fits + too_many) / 2
    if is_in_time(disk, Span { ..span, count }, deadline) { fits = count } else { too_many = count }
  }

  Span { ..span, count: try Count.of(fits) }
}

fn is_in_time(disk: Disk, span: Span, deadline: Int) -> Bool {
  disk.clock + disk.timing.worst_time(disk.track, span) <= deadline
}
