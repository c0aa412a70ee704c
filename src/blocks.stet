// Cuts a file into blocks, each of which is what its player uses in one round.
//
// A round seldom plays a whole number of bytes, so blocks can differ by one. That keeps every file
// at exactly its rate, and a film in step with its tracks however long it runs. On the disk, each
// block is padded to the same whole number of sectors.

must only panic explicitly

import ./geometry { Count, max_sectors, sector_size }

const second = 1_000_000

pub type FileSize = Int where 1 <= it <= max_sectors * sector_size
pub type Rate = Int where it >= 1                             // In bytes a second.
pub type RoundLength = Int where 1000 <= it <= 3600 * second  // In microseconds.

pub data Blocks { size: FileSize, rate: Rate, round: RoundLength }

// How many rounds the file plays for. It ends with the block that holds its last byte, but a file
// that's slower than a byte a round goes on until that byte has had all of its time.
pub fn Blocks.count(self) -> Int {
  claim result >= 1
  claim if @round * @rate >= second {
    (result - 1) * @round * @rate <= (@size - 1) * second < result * @round * @rate
  } else {
    (result - 1) * @round * @rate < @size * second <= result * @round * @rate
  }

  // These are in millionths of a byte. A block holds each byte that begins to play in its round.
  per_round = i128(@rate) * @round
  end = if per_round >= second { i128(@size - 1) * second + 1 } else { i128(@size) * second }
  Int(divide_up(end, per_round))
}

// Where a block starts in the file. The one after the last starts at the file's end.
pub fn Blocks.start(self, block: Int) -> Int {
  require block >= 0

  // The blocks before this one last until its round, and are less than a byte ahead of the player.
  claim result == @size or result * second >= block * @round * @rate
  claim (result - 1) * second < block * @round * @rate
  claim 0 <= result <= @size
  claim if block >= @count() { result == @size }

  if block >= @count() { return @size }
  Int(divide_up(i128(@rate) * @round * block, second))
}

// How many sectors each block takes.
pub fn Blocks.sectors(self) -> Count {
  // That's a round's data, rounded up to a sector.
  claim (result - 1) * sector_size * second < @round * @rate

  largest = Int(min(divide_up(i128(@rate) * @round, second), @size))
  largest.ceil_div(sector_size)
}

pub proof fn every_block_fits(blocks: Blocks, block: Size) {
  claim 0 <= blocks.start(block + 1) - blocks.start(block) <= blocks.sectors() * sector_size
}

fn divide_up(amount: i128, divisor: i128) -> i128 {
  require 0 <= amount <= 1 << 100 and 1 <= divisor <= 1 << 100

  (amount + divisor - 1) / divisor
}
