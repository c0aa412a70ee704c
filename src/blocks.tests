fn starts(blocks: Blocks) -> List<Int> { List.filled_by(blocks.count() + 1, k => blocks.start(k)) }

test "blocks take turns at the odd byte" {
  expect starts(Blocks { size: 300, rate: 101, round: 500_000 }) == [0, 51, 101, 152, 202, 253, 300]
}

test "a file slower than a byte a round has empty blocks" {
  expect starts(Blocks { size: 2, rate: 1, round: 500_000 }) == [0, 1, 1, 2, 2]
}

test "a block is padded to whole sectors, but a short file isn't padded to a whole round" {
  expect Blocks { size: 9000, rate: 1024, round: second }.sectors() == 2
  expect Blocks { size: 9000, rate: 1025, round: second }.sectors() == 3
  expect Blocks { size: 10, rate: 1025, round: second }.sectors() == 1
}

test "the extremes don't overflow" {
  size = max_sectors * sector_size
  slowest = Blocks { size, rate: 1, round: 1000 }
  expect slowest.count() == size * 1000 and slowest.start(slowest.count()) == size

  fastest = Blocks { size, rate: Int.max_value(), round: 3600 * second }
  expect starts(fastest) == [0, size] and fastest.sectors() == max_sectors
}
