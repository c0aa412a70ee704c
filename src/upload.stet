// A file that's on its way to the disk. Its bytes wait in a ring buffer, already padded as they
// will be on the disk, until a round has time left over.

must only panic explicitly

import ./contents { block_is_contiguous, differ_only_in, padded_offset, stored, write_lands }
import ./disk { Disk, end_of_time }
import ./geometry { Count, Span, sector_size }
import ./layout { Layout }
import ./platter { Platter }
import ./ring { Ring }

pub type Upload {
  pub readonly name: Text,
  pub readonly layout: Frozen<Layout>,
  pub readonly received: Size,  // In bytes of the file.
  block: Int,                   // The block that the next byte belongs to.

  // How far the ring has been filled, and how far it has been written out. Both count from the
  // start of the padded file.
  filled_bytes: Size,
  pub readonly written_sectors: Size,
  ring: Ring,

  pub readonly given: ProofOnly<List<u8>>,  // All the bytes that it has received.
}
  claim @ring.size % sector_size == 0
  claim @given.size == @received
    and @received <= @layout.blocks.size
    and 0 <= @block < @layout.block_count
  claim @written_sectors * sector_size <= @filled_bytes <= @layout.sectors * sector_size
  claim if @received == @layout.blocks.size {
    @filled_bytes % sector_size == 0
  } else {
    @layout.blocks.start(@block) <= @received <= @layout.blocks.start(@block + 1)
      and @filled_bytes
        == @block * @layout.block_sectors * sector_size + @received - @layout.blocks.start(@block)
  }

  claim are_in_ring(@layout, @given, @ring, @written_sectors * sector_size, @filled_bytes)

  // It holds just the bytes that it has taken and their padding, up to the ring's size.
  claim @ring.held() == min(@filled_bytes, @ring.size)

// Each byte is before `filled`, and those from `written` on are in the ring.
spec fn are_in_ring(layout: Layout, bytes: [u8], ring: Ring, written: Int, filled: Int) -> Bool {
  every offset, byte in bytes {
    at = padded_offset(layout, offset)
    0 <= at < filled and at < written + ring.size and (at < written or ring.slot(at) == byte)
  }
}

// Each byte that has left the ring is in its place on the platter.
pub spec fn Upload.is_saved_on(self, platter: Platter) -> Bool {
  @is_saved_in(stored(@layout, platter))
}

spec fn Upload.is_saved_in(self, contents: [u8]) -> Bool {
  opaque

  every offset, byte in @given {
    padded_offset(@layout, offset) >= @written_sectors * sector_size or contents.get(offset) == byte
  }
}

// The same upload, however much of it has been written out.
pub spec fn Upload.is_same_as(self, other: Upload) -> Bool {
  @name == other.name and identical(@layout, other.layout) and @given == other.given
}

pub fn Upload.new(take name: Text, take layout: Frozen<Layout>, buffer_size: Int) -> Upload {
  require buffer_size >= 1

  claim result.name == name and identical(result.layout, layout) and result.given.size == 0
  claim every platter: Platter { result.is_saved_on(platter) }
  claim result.ring.size < buffer_size + sector_size

  sectors = min(buffer_size.ceil_div(sector_size), layout.sectors)
  Upload {
    name,
    layout,
    received: 0,
    block: 0,
    filled_bytes: 0,
    written_sectors: 0,
    ring: Ring.new(sectors * sector_size),
    given: proof_only([]),
  }
}

// How many of the file's bytes haven't been received.
pub fn Upload.missing(self) -> Int { @layout.blocks.size - @received }

pub fn Upload.is_complete(self) -> Bool {
  @missing() == 0 and @written_sectors * sector_size == @filled_bytes
}

// Whether it has a whole sector that it could write.
pub fn Upload.is_waiting(self) -> Bool { @written_sectors < @filled_bytes / sector_size }

// Padding can take this below 0.
fn Upload.room(self) -> Int { @written_sectors * sector_size + @ring.size - @filled_bytes }

// Takes as many of the bytes as there's room for, and returns how many that was.
pub fn Upload.receive(edit self, bytes: [u8]) -> Size {
  require bytes.size <= @missing()

  claim result <= bytes.size and @has_received(old self, bytes[..result])
  claim terminates

  // It only turns bytes away if it has a sector for a round to write.
  claim result == bytes.size or @is_waiting()

  var taken: Size = 0
  while taken < bytes.size and @room() > 0 {
    decreases @missing() + @layout.block_count - @block

    size = @receive_piece(bytes[taken..])
    taken += size
  }

  taken
}

spec fn Upload.has_received(self, before: Upload, bytes: [u8]) -> Bool {
  @name == before.name
    and identical(@layout, before.layout)
    and @given == before.given + bytes
    and every platter: Platter {
      if before.is_saved_on(platter) { @is_saved_on(platter) }
    }
}

// Takes bytes up to the end of the block, of the room or of the ring. That's none if the block is
// empty, and then it just moves on to the next.
fn Upload.receive_piece(edit self, bytes: [u8]) -> Size {
  require 0 < bytes.size <= @missing(), @room() > 0

  claim result <= bytes.size and @has_received(old self, bytes[..result])
  claim result + @block > old @block

  proof block_is_contiguous(@layout, @block)
  block_end = @layout.blocks.start(@block + 1)
  room = min(@room(), @ring.before_wrap(@filled_bytes))
  size = min(min(bytes.size, block_end - @received), room)
  @ring.put(@filled_bytes, bytes[..size])
  @given = proof_only(@given + bytes[..size])
  @received += size
  @filled_bytes += size

  // The new bytes fit in the room, so they've overwritten none that's still to be written.
  prove are_in_ring(@layout, @given, @ring, @written_sectors * sector_size, @filled_bytes)

  if @received == @layout.blocks.size {
    @filled_bytes = @filled_bytes.round_up(sector_size)
  } else if @received == block_end {
    @block += 1
    @filled_bytes = @block * @layout.block_sectors * sector_size
  }

  @ring.reach(@filled_bytes)  // Any padding is written from the ring too.
  size
}

// Writes what's waiting, but starts no write that could end after the deadline.
pub fn Upload.flush(edit self, edit disk: Disk, deadline: Int) {
  proved require @layout.suits(disk.timing), max(deadline, disk.clock) <= end_of_time

  claim disk.has_only_written(old disk) and disk.clock <= max(deadline, old disk.clock)
  claim @has_flushed(old self, old disk.platter, disk.platter)

  // It only leaves a sector waiting if there mightn't be time for it.
  claim if @is_waiting() { disk.clock + disk.timing.time_for_a_sector() > deadline }

  // It takes no time if it has nothing to write. Otherwise it gets further, if there's time.
  claim if not (old self).is_waiting() {
    disk.clock == old disk.clock
  } else {
    @written_sectors > old @written_sectors
      or old disk.clock + disk.timing.time_for_a_sector() > deadline
  }

  while @is_waiting() {
    // No write so far has lost a byte, or touched another file.
    invariant @has_flushed(old self, old disk.platter, disk.platter)
    invariant ((old self).is_waiting() and @written_sectors > old @written_sectors)
      or (disk.clock == old disk.clock and identical(self, old self))
    decreases @layout.sectors - @written_sectors

    run = @layout.rest_of_run(@written_sectors)
    wanted = Span { ..run, count: min(run.count, @sectors_in_a_row()) }
    span = part_in_time(disk, wanted, deadline) else return
    @write_out(edit disk, span)
  }
}

// It has lost none of its bytes, and has changed no other file's.
pub spec fn Upload.has_flushed(self, was: Upload, before: Platter, after: Platter) -> Bool {
  @is_same_as(was)
    and differ_only_in(@layout, before, after)
    and (not was.is_saved_on(before) or @is_saved_on(after))
}

// How many sectors are waiting before the ring's end.
fn Upload.sectors_in_a_row(self) -> Int {
  start = @written_sectors * sector_size
  min(@filled_bytes - start, @ring.before_wrap(start)) / sector_size
}

fn Upload.write_out(edit self, edit disk: Disk, span: Span) {
  proved require @layout.holds(@written_sectors, span), span.count <= @sectors_in_a_row()
  proved require disk.can_transfer(span)

  claim disk.has_only_written(old disk) and disk.has_passed(old disk, span)
  claim @has_flushed(old self, old disk.platter, disk.platter)
  claim @written_sectors > old @written_sectors

  bytes = @ring.get(@written_sectors * sector_size, span.count * sector_size)
  disk.write(span, bytes)
  proof write_lands(@layout, @written_sectors, span, bytes, old disk.platter, disk.platter)
  @written_sectors += span.count
}

// The longest start of the span that the disk is sure to finish by the deadline.
fn part_in_time(disk: Disk, span: Span, deadline: Int) -> Span? {
  proved require disk.can_transfer(span)

  claim if result is some(part) {
    is_in_time(disk, part, deadline) and span.contains(part) and part.offset == span.offset
  } else {
    disk.clock + disk.timing.time_for_a_sector() > deadline
  }

  var fits = 0, too_many = span.count + 1
  while fits + 1 < too_many {
    invariant 0 <= fits < too_many <= span.count + 1
    invariant fits == 0 or is_in_time(disk, Span { ..span, count: fits }, deadline)
    invariant too_many > 1 or not is_in_time(disk, Span { ..span, count: 1 }, deadline)

    count = (fits + too_many) / 2
    if is_in_time(disk, Span { ..span, count }, deadline) { fits = count } else { too_many = count }
  }

  Span { ..span, count: try Count.of(fits) }
}

fn is_in_time(disk: Disk, span: Span, deadline: Int) -> Bool {
  require disk.clock <= end_of_time

  disk.clock + disk.timing.worst_time(disk.track, span) <= deadline
}

// Once an upload is complete, the file holds just the bytes that it was given.
pub proof fn complete_is_stored(upload: Upload, platter: Platter) {
  claim if upload.is_complete() and upload.is_saved_on(platter) {
    stored(upload.layout, platter) == upload.given
  }
}
