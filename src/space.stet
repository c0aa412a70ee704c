// Keeps track of the free sectors, and chooses where a file goes.

must only panic explicitly

import sorted { Entry, SortedMap }
import ./geometry { Count, Sectors, Span, Timing, Zone, are_in_order }

// The edge of the disk that a file should be near.
pub type Edge = outer | inner

// A whole number of a file's blocks, side by side. So no block needs a second seek.
pub data Run { first_block: Int, span: Span }

pub type FreeSpace {
  holes: SortedMap<Int, Span>,  // By first sector.
  pub readonly sectors: Sectors,
}
  claim @holes.is_valid() and are_separate(@holes.entries())
  claim @sectors == @holes.entries().sum(entry => entry.value.count)

// No two holes overlap, and they only touch where one zone ends and the next begins.
spec fn are_separate(holes: [Entry<Int, Span>]) -> Bool {
  every first in holes {
    first.key == first.value.first_sector() and every second in holes {
      if first.key < second.key {
        first.value.end() <= second.key and not touches(first.value, second.value)
      }
    }
  }
}

// None of the span's sectors is free.
pub spec fn FreeSpace.is_taken(self, span: Span) -> Bool {
  every entry in @holes.entries() { entry.value.is_apart(span) }
}

pub spec fn FreeSpace.is_on(self, timing: Timing) -> Bool {
  every entry in @holes.entries() { timing.reaches(entry.value.zone) }
}

// How many blocks the usable holes could hold.
pub spec fn FreeSpace.room_for(self, block_sectors: Count, is_usable: fn(Zone) -> Bool) -> Int {
  room_in(@holes.entries(), block_sectors, is_usable)
}

spec fn room_in(
  holes: [Entry<Int, Span>],
  block_sectors: Count,
  is_usable: fn(Zone) -> Bool,
) -> Int {
  holes.sum(entry => if is_usable(entry.value.zone) {
    entry.value.count / block_sectors
  } else {
    0
  })
}

// Every usable hole that could hold a block is further from the edge than the span is.
pub spec fn FreeSpace.has_no_room_nearer(
  self,
  span: Span,
  block_sectors: Count,
  edge: Edge,
  is_usable: fn(Zone) -> Bool,
) -> Bool {
  every entry in @holes.entries() {
    if entry.value.count >= block_sectors and is_usable(entry.value.zone) {
      is_nearer(span, entry.value, edge)
    }
  }
}

spec fn FreeSpace.has_hole(self, hole: Span) -> Bool {
  any entry in @holes.entries() { entry.value == hole }
}

// The runs hold these blocks, whole and in order, and share no sector.
pub spec fn hold_blocks(runs: [Run], blocks: Int, block_sectors: Int) -> Bool {
  (if runs.size == 0 { blocks == 0 } else { runs[0].first_block == 0 }) and every i, run in runs {
    next_block = if i + 1 < runs.size { runs[i + 1].first_block } else { blocks }
    0 <= run.first_block < next_block <= blocks
      and run.first_block * block_sectors + run.span.count == next_block * block_sectors
      and every j in 0..i {
        runs[j].first_block < run.first_block and runs[j].span.is_apart(run.span)
      }
  }
}

pub fn FreeSpace.new(zones: [Zone]) -> FreeSpace {
  proved require are_in_order(zones)

  claim result.sectors == zones.sum(zone => zone.sectors())
  claim every timing: Timing {
    if every zone in zones { timing.reaches(zone) } { result.is_on(timing) }
  }

  var space = FreeSpace { holes: SortedMap.new(), sectors: 0 }
  for i, zone in zones {
    invariant every j in i..zones.size { space.is_taken(whole(zones[j])) }

    space.release(whole(zone))
  }

  space
}

fn whole(zone: Zone) -> Span { Span { zone, offset: 0, count: zone.sectors() } }

// Takes room for all the blocks, as near to the edge as it can, or else takes nothing.
pub fn FreeSpace.allocate(
  edit self,
  blocks: Int,
  block_sectors: Count,
  edge: Edge,
  is_usable: fn(Zone) -> Bool,
) -> List<Run>? {
  require blocks >= 1

  // It's refused only if the usable holes can't hold that many blocks.
  claim (result is none) == ((old self).room_for(block_sectors, is_usable) < blocks)
  claim if result is none { identical(self, old self) }
  claim if result is some(runs) {
    hold_blocks(runs, blocks, block_sectors)
      and @sectors == old @sectors - blocks * block_sectors
      and runs.sum(run => run.span.count) == blocks * block_sectors
      and every run in runs { @is_taken(run.span) and is_usable(run.span.zone) }
  }

  claim if result is some(runs) {
    every run in runs {
      @has_no_room_nearer(run.span, block_sectors, edge, is_usable)
    }
  }

  // What was in use stays in use, and isn't given out again.
  claim every used: Span {
    if (old self).is_taken(used) and result is some(runs) {
      @is_taken(used) and every run in runs { run.span.is_apart(used) }
    }
  }

  claim every timing: Timing {
    if (old self).is_on(timing) and result is some(runs) {
      @is_on(timing) and every run in runs { timing.reaches(run.span.zone) }
    }
  }

  Plan { runs, sources } = try @plan(blocks, block_sectors, edge, is_usable)
  prove every i in 0..runs.size - 1 { is_nearer(runs[i].span, runs[runs.size - 1].span, edge) }
  for i, run in runs {
    invariant every j in i..runs.size { @has_hole(sources[j]) }
    invariant every j in 0..i { @is_taken(runs[j].span) }
    invariant @sectors == old @sectors - runs[..i].sum(each => each.span.count)

    // A usable hole is still to be cut from, or else is past the whole file.
    invariant every entry in @holes.entries() {
      if entry.value.count >= block_sectors and is_usable(entry.value.zone) {
        is_nearer(runs[runs.size - 1].span, entry.value, edge)
          or any j in i..runs.size { sources[j] == entry.value }
      }
    }

    @cut(sources[i], run.span)
  }

  runs
}

// Where a file would go, and the hole that each of its runs is cut from.
data Plan { runs: List<Run>, sources: List<Span> }

fn FreeSpace.plan(
  self,
  blocks: Int,
  block_sectors: Count,
  edge: Edge,
  is_usable: fn(Zone) -> Bool,
) -> Plan? {
  require blocks >= 1

  claim if result is some(Plan { runs, sources }) {
    hold_blocks(runs, blocks, block_sectors)
      and runs.sum(run => run.span.count) == blocks * block_sectors
      and @can_cut(runs, sources, edge)
      and every run in runs { is_usable(run.span.zone) }
  }

  claim (result is none) == (@room_for(block_sectors, is_usable) < blocks)

  // It skips no usable hole, and fills each one but the last.
  claim if result is some(Plan { runs, sources }) {
    (every i in 0..runs.size - 1 { sources[i].count - runs[i].span.count < block_sectors })
      and every entry in @holes.entries() {
        if entry.value.count >= block_sectors and is_usable(entry.value.zone) {
          sources.has(entry.value)
            or every source in sources { is_nearer(source, entry.value, edge) }
        }
      }
  }

  var runs = List<Run>(), sources = List<Span>(), placed = 0
  holes = if edge is :outer { @holes.iter() } else { @holes.iter().descending() }
  for entry in holes {
    invariant _rest.is_valid() and _rest.is_reversed() == (edge is :inner)
    invariant 0 <= placed <= blocks and hold_blocks(runs, placed, block_sectors)
    invariant runs.sum(run => run.span.count) == placed * block_sectors
    invariant @can_cut(runs, sources, edge) and every run in runs { is_usable(run.span.zone) }
    invariant every later in _rest.entries() {
      any each in @holes.entries() { each == later }
    }

    invariant every later in _rest.entries() {
      every source in sources { is_nearer(source, later.value, edge) }
    }

    invariant every each in @holes.entries() {
      if each.value.count >= block_sectors and is_usable(each.value.zone) {
        sources.has(each.value) or any later in _rest.entries() { later == each }
      }
    }

    invariant every i, run in runs {
      sources[i].count - run.span.count < block_sectors or (i == runs.size - 1 and placed == blocks)
    }

    invariant min(blocks, placed + room_in(_rest.entries(), block_sectors, is_usable))
      == min(blocks, @room_for(block_sectors, is_usable))

    if placed == blocks { break }
    hole = entry.value
    if hole.count < block_sectors or not is_usable(hole.zone) { continue }

    fitting = min(hole.count / block_sectors, blocks - placed)
    runs.push(Run { first_block: placed, span: end_of(hole, fitting * block_sectors, edge) })
    sources.push(hole)
    placed += fitting
  }

  if placed < blocks { return none }
  Plan { runs, sources }
}

// The sectors of a hole that are nearest to the edge.
fn end_of(hole: Span, count: Count, edge: Edge) -> Span {
  require count <= hole.count

  claim result.count == count and is_end_of(hole, result, edge)

  offset = if edge is :outer { hole.offset } else { hole.offset + hole.count - count }
  Span { zone: hole.zone, offset, count }
}

spec fn is_end_of(hole: Span, span: Span, edge: Edge) -> Bool {
  hole.contains(span)
    and if edge is :outer { span.offset == hole.offset } else { span.end() == hole.end() }
}

// All of `first` is nearer to the edge than any of `second`.
spec fn is_nearer(first: Span, second: Span, edge: Edge) -> Bool {
  if edge is :outer {
    first.end() <= second.first_sector()
  } else {
    second.end() <= first.first_sector()
  }
}

// Each run is the near end of a hole of its own, and those are in order from the edge.
spec fn FreeSpace.can_cut(self, runs: [Run], sources: [Span], edge: Edge) -> Bool {
  runs.size == sources.size and every i, source in sources {
    @has_hole(source)
      and is_end_of(source, runs[i].span, edge)
      and every j in 0..i { is_nearer(sources[j], source, edge) }
  }
}

// Removes a span that's at one end of a hole.
fn FreeSpace.cut(edit self, hole: Span, span: Span) {
  proved require @has_hole(hole), is_end_of(hole, span, :outer) or is_end_of(hole, span, :inner)

  claim @is_taken(span) and @sectors == old @sectors - span.count
  claim every entry in @holes.entries() {
    (entry.value != hole and (old self).has_hole(entry.value))
      or (hole.contains(entry.value) and entry.value.count == hole.count - span.count)
  }

  claim every other: Span {
    if other != hole and (old self).has_hole(other) { @has_hole(other) }
  }

  claim every used: Span {
    if (old self).is_taken(used) { @is_taken(used) }
  }

  claim every timing: Timing {
    if (old self).is_on(timing) { @is_on(timing) }
  }

  @remove_hole(hole)
  if span.count == hole.count { return }

  offset = if span.offset == hole.offset { hole.offset + span.count } else { hole.offset }
  @add_hole(Span { zone: hole.zone, offset, count: hole.count - span.count })
}

// Gives back a span that's in use, and joins it to the holes on either side.
pub fn FreeSpace.release(edit self, span: Span) {
  proved require @is_taken(span)

  // It frees those sectors, and no others.
  claim @sectors == old @sectors + span.count
  claim every used: Span {
    if (old self).is_taken(used) and used.is_apart(span) { @is_taken(used) }
  }

  claim every timing: Timing {
    if (old self).is_on(timing) and timing.reaches(span.zone) { @is_on(timing) }
  }

  joined = @join_earlier(span)
  hole = @join_later(joined)
  @add_hole(hole)
}

// Takes out any hole that ends where the span starts, and returns the two as one.
fn FreeSpace.join_earlier(edit self, span: Span) -> Span {
  proved require @is_taken(span)

  claim @has_joined(old self, span, result)
  claim every entry in @holes.entries() { not touches(entry.value, result) }

  earlier = @hole_at_or_before(span.first_sector()) else return span
  if not touches(earlier, span) { return span }
  @remove_hole(earlier)
  Span { ..earlier, count: earlier.count + span.count }
}

// The same, for a hole that starts where the span ends.
fn FreeSpace.join_later(edit self, span: Span) -> Span {
  proved require @is_taken(span), every entry in @holes.entries() { not touches(entry.value, span) }

  claim @has_joined(old self, span, result) and @is_clear_of(result)

  later = @hole_at_or_before(span.end()) else return span
  if not touches(span, later) { return span }
  @remove_hole(later)
  Span { ..span, count: span.count + later.count }
}

// `joined` is the span, and some sectors that were free `before` and no longer are.
spec fn FreeSpace.has_joined(self, before: FreeSpace, span: Span, joined: Span) -> Bool {
  joined.zone == span.zone
    and @is_taken(joined)
    and @sectors + joined.count == before.sectors + span.count
    and (every timing: Timing {
      if before.is_on(timing) { @is_on(timing) }
    })
    and every used: Span {
      if before.is_taken(used) and used.is_apart(span) { @is_taken(used) and used.is_apart(joined) }
    }
}

// No hole overlaps the span, or could be joined to it.
spec fn FreeSpace.is_clear_of(self, span: Span) -> Bool {
  every entry in @holes.entries() {
    entry.value.is_apart(span) and not touches(entry.value, span) and not touches(span, entry.value)
  }
}

fn FreeSpace.remove_hole(edit self, hole: Span) {
  proved require @has_hole(hole)

  claim @is_clear_of(hole) and @sectors == old @sectors - hole.count
  claim every entry in @holes.entries() { (old self).has_hole(entry.value) }
  claim every other: Span {
    if other != hole and (old self).has_hole(other) { @has_hole(other) }
  }

  _ = @holes.remove(hole.first_sector())
  @sectors -= hole.count
}

fn FreeSpace.add_hole(edit self, hole: Span) {
  proved require @is_clear_of(hole)

  claim @sectors == old @sectors + hole.count
  claim every entry in @holes.entries() { entry.value == hole or (old self).has_hole(entry.value) }
  claim every other: Span {
    if (old self).has_hole(other) { @has_hole(other) }
  }

  _ = @holes.put(hole.first_sector(), hole)
  proof @holes.is_ascending_when_valid()
  proof holes_fit(@holes.entries())
  @sectors += hole.count
}

fn FreeSpace.hole_at_or_before(self, sector: Int) -> Span? {
  claim if result is some(hole) { @has_hole(hole) and hole.first_sector() <= sector }
  claim every entry in @holes.entries() {
    entry.key > sector or (result is some(hole) and entry.key <= hole.first_sector())
  }

  for entry in @holes.iter().at_most(sector).descending() { return entry.value }
  none
}

fn touches(first: Span, second: Span) -> Bool {
  first.zone == second.zone and first.offset + first.count == second.offset
}

// So their total is no more than the disk has.
proof fn holes_fit(holes: [Entry<Int, Span>]) {
  require sorted.is_ascending(holes), are_separate(holes)

  claim if holes.last() is some(last) { holes.sum(entry => entry.value.count) <= last.value.end() }

  if holes.size > 1 { holes_fit(holes[..holes.size - 1]) }
}
