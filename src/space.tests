import ./geometry { DiskModel, Geometry, ZoneModel }
import ./samples { small_disk }

// Zones of 30, 20 and 10 sectors.
fn tiny_zones() -> List<Zone> {
  zones = [3, 2, 1].map(sectors_per_track => ZoneModel { tracks: 10, sectors_per_track })
  Geometry.new(DiskModel { ..small_disk(), zones }).zones
}

// Each run's first sector and length.
fn placed(
  edit space: FreeSpace,
  blocks: Int,
  block_sectors: Count,
  edge: Edge,
) -> List<(Int, Int)>? {
  runs = try space.allocate(blocks, block_sectors, edge, _ => true)
  runs.map(run => (run.span.first_sector(), Int(run.span.count)))
}

test "files grow from both edges, and no block is split between zones" {
  var space = FreeSpace.new(tiny_zones())
  expect placed(edit space, 5, 7, :outer) == [(0, 28), (30, 7)]
  expect placed(edit space, 3, 4, :inner) == [(52, 8), (46, 4)]
  expect space.sectors == 13

  // That's in holes of 2, 9 and 2.
  expect placed(edit space, 1, 10, :outer) is none
  expect placed(edit space, 6, 2, :outer) == [(28, 2), (37, 8), (50, 2)]
}

type Small = Int where 1 <= it <= 7
data Request { blocks: Small, block_sectors: Small, edge: Edge, slowest: Small }
type Step = allocate(Request) | release(u8)

// The plain version has a flag for each sector, and tries every place in turn for each block.
// It returns each block's first sector.
fn plain_allocate(edit used: List<Bool>, request: Request) -> List<Int>? {
  speeds = List.filled_by(60, sector => if sector < 30 { 3 } else if sector < 50 { 2 } else { 1 })
  size = request.block_sectors
  var trial = copy used, found = List<Int>()
  var starts = List.filled_by(60 - size + 1, start => start)
  if request.edge is :inner { starts.reverse() }
  for start in starts {
    is_fast = speeds[start] >= request.slowest % 4 and speeds[start] == speeds[start + size - 1]
    if found.size < request.blocks and is_fast and not trial[start..start + size].has(true) {
      trial[start..start + size].fill(true)
      found.push(start)
    }
  }

  if found.size < request.blocks { return none }
  used = trial
  found.sorted()
}

fn block_starts(runs: [Run], block_sectors: Count) -> List<Int> {
  var starts = List<Int>()
  for run in runs {
    expect run.first_block == starts.size and run.span.count % block_sectors == 0
    for at in 0..run.span.count by block_sectors { starts.push(run.span.first_sector() + at) }
  }

  starts.sorted()
}

test "it places blocks where a plain search would" (steps: List<Step>) {
  var space = FreeSpace.new(tiny_zones()), used = List.filled(60, false), files = List<List<Run>>()
  for step in steps {
    match step {
      :allocate(request) => {
        runs = space.allocate(request.blocks, request.block_sectors, request.edge, zone => {
          zone.sectors_per_track >= request.slowest % 4
        })

        expect runs.map(found => block_starts(found, request.block_sectors))
          == plain_allocate(edit used, request)
        if runs is some(found) { files.push(found) }
      }
      :release(pick) => if not files.is_empty() {
        for run in files.remove(Int(pick) % files.size) {
          space.release(run.span)
          used[run.span.first_sector()..][..run.span.count].fill(false)
        }
      }
    }

    expect space.sectors == used.count(is_used => not is_used)
  }

  // With everything given back, each zone is one hole again.
  for runs in files {
    for run in runs { space.release(run.span) }
  }

  expect space.holes.values().map(hole => hole.count) == [30, 20, 10]
}
