import ./geometry { Geometry }
import ./samples { small_disk }

// With rounds of 100ms, a rate of 5,120 is a sector a round.
fn place(edit space: FreeSpace, count: Int, sectors: Int, edge: Edge) -> Layout {
  geometry = Geometry.new(small_disk())
  blocks = Blocks { size: count * sectors * 512, rate: sectors * 5120, round: 100_000 }
  Layout.place(blocks, edge, geometry.timing, geometry.zones[0], edit space)
}

fn empty_space() -> FreeSpace { FreeSpace.new(Geometry.new(small_disk()).zones) }

test "a block is found in whichever run holds it" {
  var space = empty_space()
  layout = place(edit space, 20, 190, :outer)
  expect [0, 14, 15, 19].map(block => layout.block_span(block).first_sector())
    == [0, 2660, 3000, 3760]
  expect layout.rest_of_run(14 * 190 + 5).count == 185
}

test "a file costs as much as its slowest run" {
  var space = empty_space()
  timing = Geometry.new(small_disk()).timing

  // Settling, a turn, the sectors, and for each track switch, its time and the way back.
  expect place(edit space, 10, 190, :outer).share(timing) == 2000 + 10_000 + 19_000 + 2 * 1030
  expect place(edit space, 10, 190, :outer).share(timing) == 2000 + 10_000 + 38_000 + 4 * 1030
}

test "a file keeps out of zones that couldn't feed it" {
  var space = empty_space()
  expect place(edit space, 1, 200, :inner).runs[0].span.first_sector() == 5400
  expect place(edit space, 7, 500, :outer) fails :no_space
  expect place(edit space, 6, 500, :outer) succeeds
}

test "a file that no zone could feed is refused" {
  // 736 sectors take 6,120 + 12,000 + 73,600 + 8 * 1,030 = 99,960us.
  var space = empty_space()
  expect place(edit space, 1, 737, :outer) fails :too_fast
  expect place(edit space, 1, 736, :outer) succeeds
}
