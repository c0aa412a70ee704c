// What a file holds on the disk, and how reading, writing and erasing bear on that. Apart from
// `erase`, it's all for proofs.
//
// A byte has an `offset` in its file, and a `position` once each block is padded to whole sectors.

must only panic explicitly

import ./blocks { every_block_fits }
import ./disk { Disk }
import ./geometry { Span, sector_size }
import ./layout { Layout }
import ./platter { Platter, differ_only_within, is_overwritten }
import ./space { Run }

// The file's bytes, as the platter has them.
pub spec fn stored(file: Layout, platter: Platter) -> [u8] {
  opaque

  claim result.size == file.blocks.size
  claim every offset, byte in result { byte == byte_at(file, platter, position(file, offset)) }

  range_list(0, file.blocks.size).map(offset => byte_at(file, platter, position(file, offset)))
}

pub spec fn position(file: Layout, offset: Int) -> Int {
  opaque

  per_round = file.blocks.round * file.blocks.rate
  block = offset * 1_000_000 / per_round
  block * file.block_sectors * sector_size + offset - (block * per_round + 999_999) / 1_000_000
}

pub spec fn byte_at(file: Layout, platter: Platter, at: Int) -> u8 {
  opaque

  sector = disk_sector(file, at / sector_size)
  if at < 0 or sector < 0 { 0 } else { platter.byte(sector * sector_size + at % sector_size) }
}

// Where one of the file's sectors is on the disk, or -1 if it has no such sector.
spec fn disk_sector(file: Layout, sector: Int) -> Int {
  opaque

  claim result >= 0 or every run in file.runs { not has_sector(file, run, sector) }
  claim result < 0 or any run in file.runs {
    has_sector(file, run, sector)
      and result == run.span.first_sector() + sector - start_of(file, run)
  }

  index = file.runs.find_where(run => has_sector(file, run, sector)) else return -1
  file.runs[index].span.first_sector() + sector - start_of(file, file.runs[index])
}

spec fn start_of(file: Layout, run: Run) -> Int { run.first_block * file.block_sectors }

spec fn has_sector(file: Layout, run: Run, sector: Int) -> Bool {
  start_of(file, run) <= sector < start_of(file, run) + run.span.count
}

// Every file that's apart from this one has the same bytes on both platters.
pub spec fn differ_only_in(file: Layout, before: Platter, after: Platter) -> Bool {
  every other: Layout {
    if other.is_apart(file) { stored(other, after) == stored(other, before) }
  }
}

// Frees the memory of a file that's being removed. Only its first `written` sectors have any, and
// it would take long to visit the rest of a huge one.
pub fn erase(file: Layout, written: Size, edit disk: Disk) {
  claim disk.differs_only_in_platter(old disk)
  claim differ_only_in(file, old disk.platter, disk.platter)

  for run in file.runs {
    count = min(run.span.count, written - run.first_block * file.block_sectors)
    if count <= 0 { break }

    span = Span { ..run.span, count }
    spec before = disk.platter
    disk.erase(span)
    proof change_stays_in(file, span, before, disk.platter)
  }
}

// A block's bytes are side by side, from the start of its first sector.
pub proof fn block_is_contiguous(file: Layout, block: Int) {
  require 0 <= block < file.block_count

  spec start = file.blocks.start(block)
  spec end = file.blocks.start(block + 1)

  claim 0 <= end - start <= file.block_sectors * sector_size
  claim 0 <= block * file.block_sectors <= file.sectors - file.block_sectors
  claim every offset in start..end {
    position(file, offset) == block * file.block_sectors * sector_size + offset - start
  }

  every_block_fits(file.blocks, block)
  spec per_round = file.blocks.round * file.blocks.rate
  prove start == (block * per_round + 999_999) / 1_000_000
}

// Reading a span gives the file's bytes from that sector on.
pub proof fn span_has_bytes(file: Layout, sector: Int, span: Span, platter: Platter) {
  require file.holds(sector, span)

  claim every at in sector * sector_size..(sector + span.count) * sector_size {
    byte_at(file, platter, at) == platter.byte(at + (span.first_sector() - sector) * sector_size)
  } by {
    span_has_sector(file, sector, span, at / sector_size)
  }
}

// Writing a span changes the file's bytes from that sector on, and no others of any file.
pub proof fn write_lands(
  file: Layout,
  sector: Int,
  span: Span,
  bytes: [u8],
  before: Platter,
  after: Platter,
) {
  require file.holds(sector, span), bytes.size == span.count * sector_size
  require is_overwritten(before, after, span.first_sector() * sector_size, bytes)

  spec start = sector * sector_size

  claim every at in 0..start + bytes.size {
    byte_at(file, after, at)
      == if at >= start { bytes[at - start] } else { byte_at(file, before, at) }
  } by {
    span_has_sector(file, sector, span, at / sector_size)
  }

  claim differ_only_in(file, before, after)

  change_stays_in(file, span, before, after)
}

// A change to some of a file's sectors leaves every other file alone.
pub proof fn change_stays_in(file: Layout, span: Span, before: Platter, after: Platter) {
  require any run in file.runs { run.span.contains(span) }
  require differ_only_within(
    before,
    after,
    span.first_sector() * sector_size,
    span.count * sector_size,
  )

  claim differ_only_in(file, before, after)

  prove every other: Layout {
    if other.is_apart(file) { stored(other, after) == stored(other, before) }
  } by {
    change_misses(other, span, before, after)
  }
}

proof fn change_misses(file: Layout, span: Span, before: Platter, after: Platter) {
  require every run in file.runs { run.span.is_apart(span) }
  require differ_only_within(
    before,
    after,
    span.first_sector() * sector_size,
    span.count * sector_size,
  )

  claim stored(file, after) == stored(file, before)

  prove every offset in 0..file.blocks.size {
    byte_at(file, after, position(file, offset)) == byte_at(file, before, position(file, offset))
  }
}

// The span has the file's sectors from `first` on, in order, and none of its others.
proof fn span_has_sector(file: Layout, first: Int, span: Span, sector: Int) {
  require file.holds(first, span)

  spec found = disk_sector(file, sector)

  claim first >= 0
  claim if first <= sector < first + span.count {
    found == span.first_sector() + sector - first
  } else {
    not span.first_sector() <= found < span.end()
  }

  runs_are_in_order(file)
}

proof fn runs_are_in_order(file: Layout) {
  claim every j, later in file.runs {
    every i in 0..j {
      start_of(file, file.runs[i]) + file.runs[i].span.count <= start_of(file, later)
        and file.runs[i].span.is_apart(later.span)
    }
  }
}
