// Where a file's blocks are on the disk, and what it costs to play them.

import ./blocks { Blocks }
import ./geometry { Count, Span, Timing, Zone, sector_size }
import ./space { Edge, FreeSpace, Run }

pub type Layout {
  pub readonly blocks: Blocks,
  pub readonly block_count: Int,
  pub readonly block_sectors: Count,
  pub readonly runs: List<Run>,
}
  claim @block_count == @blocks.count() and @block_sectors == @blocks.sectors()

// `too_fast` means that even an empty disk has nowhere that could feed the file.
pub type Misfit = too_fast | no_space

// Takes room for a file, in zones that can feed it when it plays alone.
pub fn Layout.place(
  blocks: Blocks,
  edge: Edge,
  timing: Timing,
  outermost: Zone,
  edit space: FreeSpace,
) -> Layout fails Misfit {
  block_count = blocks.count()
  block_sectors = blocks.sectors()
  limit = blocks.round - timing.sweep_travel()
  if timing.share(outermost, block_sectors) > limit { fail :too_fast }

  runs = space.allocate(block_count, block_sectors, edge, zone => {
    timing.share(zone, block_sectors) <= limit
  })

  Layout { blocks, block_count, block_sectors, runs: runs else fail :no_space }
}

// The most that reading any one of the file's blocks can add to a round.
pub fn Layout.share(self, timing: Timing) -> Int {
  claim @costs_at_most(timing, result)
  claim result == 0 or any run in @runs { timing.share(run.span.zone, @block_sectors) == result }
  claim result >= 0

  var slowest = 0
  for run in @runs {
    slowest = max(slowest, timing.share(run.span.zone, @block_sectors))
  }

  slowest
}

pub spec fn Layout.costs_at_most(self, timing: Timing, share: Int) -> Bool {
  every run in @runs { timing.share(run.span.zone, @block_sectors) <= share }
}

// A stream of the file holds two blocks.
pub fn Layout.buffer_size(self) -> Int { 2 * @block_sectors * sector_size }

pub fn Layout.block_span(self, block: Int) -> Span {
  Span { ..@rest_of_run(block * @block_sectors), count: @block_sectors }
}

// The span from one of the file's sectors to the end of the run that it's in.
pub fn Layout.rest_of_run(self, sector: Int) -> Span {
  claim any run in @runs { run.span.zone == result.zone }

  block = sector / @block_sectors
  run = @runs[@runs.partition_point(each => each.first_block <= block) - 1]
  skipped = sector - run.first_block * @block_sectors
  Span { zone: run.span.zone, offset: run.span.offset + skipped, count: run.span.count - skipped }
}
