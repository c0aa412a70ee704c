// Where a file's blocks are on the disk, and what it costs to play them.

must only panic explicitly

import ./blocks { Blocks, RoundLength }
import ./geometry { Count, Span, Timing, Zone, sector_size }
import ./space { Edge, FreeSpace, Run, hold_blocks }

pub type Layout {
  pub readonly blocks: Blocks,
  pub readonly block_count: Int,
  pub readonly block_sectors: Count,
  pub readonly sectors: Count,
  pub readonly runs: List<Run>,
}
  claim @block_count == @blocks.count() and @block_sectors == @blocks.sectors()
  claim @runs.size > 0 and hold_blocks(@runs, @block_count, @block_sectors)
  claim @sectors == @block_count * @block_sectors and @sectors == @runs.sum(run => run.span.count)

// The two files share no sector.
pub spec fn Layout.is_apart(self, other: Layout) -> Bool {
  opaque

  every mine in @runs {
    every theirs in other.runs { mine.span.is_apart(theirs.span) }
  }
}

pub spec fn Layout.is_taken_in(self, space: FreeSpace) -> Bool {
  opaque

  every run in @runs { space.is_taken(run.span) }
}

// It's on this disk, in zones that can feed it when it plays alone.
pub spec fn Layout.suits(self, timing: Timing) -> Bool {
  opaque

  every run in @runs {
    timing.reaches(run.span.zone) and can_feed(timing, run.span.zone, @blocks.round, @block_sectors)
  }
}

pub fn can_feed(timing: Timing, zone: Zone, round: RoundLength, block_sectors: Count) -> Bool {
  timing.sweep_travel() + timing.share(zone, block_sectors) <= round
}

// `too_fast` means that even an empty disk has nowhere that could feed the file.
pub type Misfit = too_fast | no_space

// Takes room for a file, in zones that can feed it when it plays alone.
pub fn Layout.place(
  blocks: Blocks,
  edge: Edge,
  timing: Timing,
  outermost: Zone,
  edit space: FreeSpace,
) -> Layout fails Misfit {
  // It's refused only if the outermost zone is too slow, or the fast enough ones are too full.
  claim (fails :too_fast) == not can_feed(timing, outermost, blocks.round, blocks.sectors())
  claim if fails :no_space { not has_room(old space, timing, blocks) }
  claim if fails { identical(space, old space) }

  claim if succeeds {
    result.blocks == blocks
      and result.is_taken_in(space)
      and result.is_nearest(edge, timing, space)
      and space.sectors == old space.sectors - result.sectors
  }

  claim if succeeds and (old space).is_on(timing) { space.is_on(timing) and result.suits(timing) }
  claim every other: Layout {
    if succeeds and other.is_taken_in(old space) {
      other.is_taken_in(space) and other.is_apart(result) and result.is_apart(other)
    }
  }

  block_count = blocks.count()
  block_sectors = blocks.sectors()
  if not can_feed(timing, outermost, blocks.round, block_sectors) { fail :too_fast }

  runs = space.allocate(block_count, block_sectors, edge, zone => {
    can_feed(timing, zone, blocks.round, block_sectors)
  }) else fail :no_space

  Layout { blocks, block_count, block_sectors, sectors: block_count * block_sectors, runs }
}

// The holes that could feed the file have room for all of its blocks.
pub spec fn has_room(space: FreeSpace, timing: Timing, blocks: Blocks) -> Bool {
  length = blocks.sectors()
  space.room_for(length, zone => can_feed(timing, zone, blocks.round, length)) >= blocks.count()
}

// No hole that could hold and feed a block is nearer to the edge than any part of the file is.
pub spec fn Layout.is_nearest(self, edge: Edge, timing: Timing, space: FreeSpace) -> Bool {
  opaque

  every run in @runs {
    space.has_no_room_nearer(run.span, @block_sectors, edge, zone => {
      can_feed(timing, zone, @blocks.round, @block_sectors)
    })
  }
}

// Gives the file's room back.
pub fn Layout.release(self, edit space: FreeSpace) {
  proved require @is_taken_in(space)

  claim space.sectors == old space.sectors + @sectors
  claim every other: Layout {
    if other.is_taken_in(old space) and other.is_apart(self) { other.is_taken_in(space) }
  }

  claim every timing: Timing {
    if (old space).is_on(timing) and @suits(timing) { space.is_on(timing) }
  }

  for i, run in @runs {
    invariant space.sectors == old space.sectors + @runs[..i].sum(each => each.span.count)
    invariant every j in i..@runs.size { space.is_taken(@runs[j].span) }

    space.release(run.span)
  }
}

// The most that reading any one of the file's blocks can add to a round.
pub fn Layout.share(self, timing: Timing) -> Int {
  claim @costs_at_most(timing, result)
  claim result == 0 or any run in @runs { timing.share(run.span.zone, @block_sectors) == result }
  claim result >= 0
  claim if @suits(timing) { timing.sweep_travel() + result <= @blocks.round }

  var slowest = 0
  for run in @runs {
    slowest = max(slowest, timing.share(run.span.zone, @block_sectors))
  }

  slowest
}

pub spec fn Layout.costs_at_most(self, timing: Timing, share: Int) -> Bool {
  opaque

  every run in @runs { timing.share(run.span.zone, @block_sectors) <= share }
}

// How many rounds the longest of the files plays for.
pub fn most_blocks(layouts: [Frozen<Layout>]) -> Count {
  require not layouts.is_empty()

  claim every layout in layouts { layout.block_count <= result }
  claim any layout in layouts { layout.block_count == result }

  var most: Count = layouts[0].block_count
  for layout in layouts { most = max(most, layout.block_count) }
  most
}

// A stream of the file holds two blocks.
pub fn Layout.buffer_size(self) -> Int { 2 * @block_sectors * sector_size }

pub fn Layout.block_span(self, block: Int) -> Span {
  require 0 <= block < @block_count

  claim result.count == @block_sectors and @holds(block * @block_sectors, result)

  run = @runs[@run_of(block)]
  skipped = block * @block_sectors - run.first_block * @block_sectors
  Span { zone: run.span.zone, offset: run.span.offset + skipped, count: @block_sectors }
}

// The span from one of the file's sectors to the end of the run that it's in.
pub fn Layout.rest_of_run(self, sector: Int) -> Span {
  require 0 <= sector < @sectors

  claim @holds(sector, result)

  run = @runs[@run_of(sector / @block_sectors)]
  skipped = sector - run.first_block * @block_sectors
  Span { zone: run.span.zone, offset: run.span.offset + skipped, count: run.span.count - skipped }
}

// The span is the part of a run that has the file's sectors from this one on.
pub spec fn Layout.holds(self, sector: Int, span: Span) -> Bool {
  any run in @runs {
    run.span.contains(span)
      and span.offset - run.span.offset == sector - run.first_block * @block_sectors
  }
}

fn Layout.run_of(self, block: Int) -> Size {
  require 0 <= block < @block_count

  claim result < @runs.size
  claim 0 <= @runs[result].first_block * @block_sectors <= block * @block_sectors
  claim block * @block_sectors + @block_sectors
    <= @runs[result].first_block * @block_sectors + @runs[result].span.count
    <= @sectors

  @runs.partition_point(each => each.first_block <= block) - 1
}
