// What a file holds on the disk, and how reading, writing and erasing bear on that. Apart from
// `erase`, it's all for proofs.
//
// A byte has an `offset` in its file, and a `padded_offset` once each block is padded to whole
// sectors.

must only panic explicitly

import ./blocks { every_block_fits }
import ./disk { Disk }
import ./geometry { Span, sector_size }
import ./layout { Layout }
import ./platter { Platter, differ_only_within, is_overwritten }
import ./space { Run }

// The file's bytes, as the platter has them.
pub spec fn stored(layout: Layout, platter: Platter) -> [u8] {
  opaque

  claim result.size == layout.blocks.size
  claim every offset, byte in result {
    byte == byte_at(layout, platter, padded_offset(layout, offset))
  }

  range_list(0, layout.blocks.size)
    .map(offset => byte_at(layout, platter, padded_offset(layout, offset)))
}

pub spec fn padded_offset(layout: Layout, offset: Int) -> Int {
  opaque

  per_round = layout.blocks.round * layout.blocks.rate
  block = offset * 1_000_000 / per_round
  block * layout.block_sectors * sector_size + offset - (block * per_round + 999_999) / 1_000_000
}

pub spec fn byte_at(layout: Layout, platter: Platter, at: Int) -> u8 {
  opaque

  sector = disk_sector(layout, at / sector_size)
  if at < 0 or sector < 0 { 0 } else { platter.byte(sector * sector_size + at % sector_size) }
}

// Where one of the file's sectors is on the disk, or -1 if it has no such sector.
spec fn disk_sector(layout: Layout, sector: Int) -> Int {
  opaque

  claim result >= 0 or every run in layout.runs { not has_sector(layout, run, sector) }
  claim result < 0 or any run in layout.runs {
    has_sector(layout, run, sector)
      and result == run.span.first_sector() + sector - start_of(layout, run)
  }

  index = layout.runs.find_where(run => has_sector(layout, run, sector)) else return -1
  layout.runs[index].span.first_sector() + sector - start_of(layout, layout.runs[index])
}

spec fn start_of(layout: Layout, run: Run) -> Int { run.first_block * layout.block_sectors }

spec fn has_sector(layout: Layout, run: Run, sector: Int) -> Bool {
  start_of(layout, run) <= sector < start_of(layout, run) + run.span.count
}

// Every file that's apart from this one has the same bytes on both platters.
pub spec fn differ_only_in(layout: Layout, before: Platter, after: Platter) -> Bool {
  every other: Layout {
    if other.is_apart(layout) { stored(other, after) == stored(other, before) }
  }
}

// Frees the memory of a file that's being removed. Only its first `written` sectors have any, and
// it would take long to visit the rest of a huge one.
pub fn erase(layout: Layout, written: Size, edit disk: Disk) {
  claim disk.differs_only_in_platter(old disk)
  claim differ_only_in(layout, old disk.platter, disk.platter)

  for run in layout.runs {
    count = min(run.span.count, written - run.first_block * layout.block_sectors)
    if count <= 0 { break }

    span = Span { ..run.span, count }
    spec before = disk.platter
    disk.erase(span)
    proof change_stays_in(layout, span, before, disk.platter)
  }
}

// A block's bytes are side by side, from the start of its first sector.
pub proof fn block_is_contiguous(layout: Layout, block: Int) {
  require 0 <= block < layout.block_count

  spec start = layout.blocks.start(block)
  spec end = layout.blocks.start(block + 1)

  claim 0 <= end - start <= layout.block_sectors * sector_size
  claim 0 <= block * layout.block_sectors <= layout.sectors - layout.block_sectors
  claim every offset in start..end {
    padded_offset(layout, offset) == block * layout.block_sectors * sector_size + offset - start
  }

  every_block_fits(layout.blocks, block)
  spec per_round = layout.blocks.round * layout.blocks.rate
  prove start == (block * per_round + 999_999) / 1_000_000
}

// Reading a span gives the file's bytes from that sector on.
pub proof fn span_has_bytes(layout: Layout, sector: Int, span: Span, platter: Platter) {
  require layout.holds(sector, span)

  claim every at in sector * sector_size..(sector + span.count) * sector_size {
    byte_at(layout, platter, at) == platter.byte(at + (span.first_sector() - sector) * sector_size)
  } by {
    span_has_sector(layout, sector, span, at / sector_size)
  }
}

// Writing a span changes the file's bytes from that sector on, and no others of any file.
pub proof fn write_lands(
  layout: Layout,
  sector: Int,
  span: Span,
  bytes: [u8],
  before: Platter,
  after: Platter,
) {
  require layout.holds(sector, span), bytes.size == span.count * sector_size
  require is_overwritten(before, after, span.first_sector() * sector_size, bytes)

  spec start = sector * sector_size

  claim every at in 0..start + bytes.size {
    byte_at(layout, after, at)
      == if at >= start { bytes[at - start] } else { byte_at(layout, before, at) }
  } by {
    span_has_sector(layout, sector, span, at / sector_size)
  }

  claim differ_only_in(layout, before, after)

  change_stays_in(layout, span, before, after)
}

// A change to some of a file's sectors leaves every other file alone.
pub proof fn change_stays_in(layout: Layout, span: Span, before: Platter, after: Platter) {
  require any run in layout.runs { run.span.contains(span) }
  require differ_only_within(
    before,
    after,
    span.first_sector() * sector_size,
    span.count * sector_size,
  )

  claim differ_only_in(layout, before, after)

  prove every other: Layout {
    if other.is_apart(layout) { stored(other, after) == stored(other, before) }
  } by {
    change_misses(other, span, before, after)
  }
}

proof fn change_misses(layout: Layout, span: Span, before: Platter, after: Platter) {
  require every run in layout.runs { run.span.is_apart(span) }
  require differ_only_within(
    before,
    after,
    span.first_sector() * sector_size,
    span.count * sector_size,
  )

  claim stored(layout, after) == stored(layout, before)

  prove every offset in 0..layout.blocks.size {
    byte_at(layout, after, padded_offset(layout, offset))
      == byte_at(layout, before, padded_offset(layout, offset))
  }
}

// The span has the file's sectors from `first` on, in order, and none of its others.
proof fn span_has_sector(layout: Layout, first: Int, span: Span, sector: Int) {
  require layout.holds(first, span)

  spec found = disk_sector(layout, sector)

  claim first >= 0
  claim if first <= sector < first + span.count {
    found == span.first_sector() + sector - first
  } else {
    not span.first_sector() <= found < span.end()
  }

  runs_are_in_order(layout)
}

proof fn runs_are_in_order(layout: Layout) {
  claim every j, later in layout.runs {
    every i in 0..j {
      start_of(layout, layout.runs[i]) + layout.runs[i].span.count <= start_of(layout, later)
        and layout.runs[i].span.is_apart(later.span)
    }
  }
}
