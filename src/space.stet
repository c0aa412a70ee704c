// Keeps track of the free sectors, and chooses where a file goes.

import sorted { SortedMap }
import ./geometry { Count, Span, Zone }

// The edge of the disk that a file should be near.
pub type Edge = outer | inner

// A whole number of a file's blocks, side by side. So no block needs a second seek.
pub data Run { first_block: Int, span: Span }

pub type FreeSpace {
  // By first sector. Two holes only touch where one zone ends and the next begins.
  holes: SortedMap<Int, Span>,
  pub readonly sectors: Int,
}

pub fn FreeSpace.new(zones: [Zone]) -> FreeSpace {
  var space = FreeSpace { holes: SortedMap.new(), sectors: 0 }
  for zone in zones {
    space.release(Span { zone, offset: 0, count: zone.sectors() })
  }

  space
}

// Takes room for all the blocks, as near to the edge as it can, or else takes nothing.
pub fn FreeSpace.allocate(
  edit self,
  blocks: Int,
  block_sectors: Count,
  edge: Edge,
  is_usable: fn(Zone) -> Bool,
) -> List<Run>? {
  var runs = List<Run>(), placed = 0
  holes = if edge is :outer { @holes.iter() } else { @holes.iter().descending() }
  for entry in holes {
    if placed == blocks { break }
    hole = entry.value
    if hole.count < block_sectors or not is_usable(hole.zone) { continue }

    fitting = min(hole.count / block_sectors, blocks - placed)
    count = fitting * block_sectors
    offset = if edge is :outer { hole.offset } else { hole.offset + hole.count - count }
    runs.push(Run { first_block: placed, span: Span { zone: hole.zone, offset, count } })
    placed += fitting
  }

  if placed < blocks { return none }
  for run in runs { @reserve(run.span) }
  runs
}

// Removes a span that's at one end of a hole.
fn FreeSpace.reserve(edit self, span: Span) {
  hole = @hole_at_or_before(span.first_sector()) else panic("a run is cut from a hole")
  _ = @holes.remove(hole.first_sector())
  @sectors -= span.count
  if span.count == hole.count { return }

  offset = if span.offset == hole.offset { hole.offset + span.count } else { hole.offset }
  rest = Span { zone: hole.zone, offset, count: hole.count - span.count }
  _ = @holes.put(rest.first_sector(), rest)
}

// Gives back a span that's in use, and joins it to the holes on either side.
pub fn FreeSpace.release(edit self, span: Span) {
  var hole = span
  if @hole_at_or_before(span.first_sector()) is some(earlier) and touches(earlier, span) {
    hole = Span { ..earlier, count: earlier.count + span.count }
  }

  end = span.first_sector() + span.count
  if @holes.get(end) is some(later) and touches(span, later) {
    hole.count += later.count
    _ = @holes.remove(end)
  }

  _ = @holes.put(hole.first_sector(), hole)
  @sectors += span.count
}

fn FreeSpace.hole_at_or_before(self, sector: Int) -> Span? {
  for entry in @holes.iter().at_most(sector).descending() { return entry.value }
  none
}

fn touches(first: Span, second: Span) -> Bool {
  first.zone == second.zone and first.offset + first.count == second.offset
}
