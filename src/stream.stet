// One file that's playing. Its buffer has two halves: in each round the player drains one while the
// disk fills the other.

must only panic explicitly

import ./contents { block_is_contiguous, span_has_bytes, stored }
import ./disk { Disk }
import ./geometry { Span, sector_size }
import ./layout { Layout }

// A film and the tracks that were admitted with it.
pub type Playback = distinct Int

// Says what a piece of a stream is. Track 0 is the film, and the rest count from 1 in the order
// that they were asked for. The offset is the piece's place in its file.
pub data Cue { playback: Playback, track: Size, offset: Size, is_last: Bool }

pub type Stream {
  pub readonly playback: Playback,
  pub readonly track: Size,
  pub readonly file: Frozen<Layout>,
  pub readonly share: Int,  // The time that each round promises it.
  pub readonly first_round: Size,  // The round in which block 0 plays.
  pub readonly loaded: Int,  // How many blocks have been read.
  pub readonly next: Span,  // The block to read next, or the last one once they've all been read.
  buffer: List<u8>,
  pub readonly contents: ProofOnly<List<u8>>,  // What its file held when it was admitted.
}
  // The buffer is two rounds of the stream's data, each rounded up by less than a sector.
  claim @buffer.size == 2 * @file.block_sectors * sector_size
  claim (@buffer.size - 2 * sector_size) * 1_000_000 < 2 * @file.blocks.rate * @file.blocks.round

  claim @next.count == @file.block_sectors and any run in @file.runs { run.span.zone == @next.zone }
  claim 0 <= @loaded <= @file.block_count and @contents.size == @file.blocks.size
  claim @loaded == @file.block_count or @file.holds(@loaded * @file.block_sectors, @next)

  // It has the last two blocks that were read.
  claim every block in max(0, @loaded - 2)..@loaded {
    is_buffered(@file, @contents, @buffer, block)
  }

spec fn is_buffered(file: Layout, contents: [u8], buffer: [u8], block: Int) -> Bool {
  opaque

  0 <= block < file.block_count and {
    start = file.blocks.start(block)
    half = if block % 2 == 0 { 0 } else { buffer.size / 2 }
    every offset in start..file.blocks.start(block + 1) {
      buffer.get(half + offset - start) == contents.get(offset)
    }
  }
}

pub fn Stream.new(
  playback: Playback,
  track: Size,
  take file: Frozen<Layout>,
  disk: Disk,
  first_round: Size,
) -> Stream {
  claim identical(result.file, file) and result.contents == stored(file, disk.platter)
  claim result.playback == playback and result.track == track and result.first_round == first_round
  claim result.loaded == 0 and result.share == file.share(disk.timing)

  contents: ProofOnly<List<u8>> = proof_only(stored(file, disk.platter))
  share = file.share(disk.timing)
  next = file.block_span(0)
  buffer = List.filled(file.buffer_size(), u8(0))
  Stream { playback, track, file, share, first_round, loaded: 0, next, buffer, contents }
}

pub fn Stream.has_unread(self) -> Bool { @loaded < @file.block_count }

pub fn Stream.load(edit self, edit disk: Disk) {
  require @has_unread()
  proved require disk.can_transfer(@next), stored(@file, disk.platter) == @contents

  // A block only counts as loaded once the disk has read it.
  claim Disk.read.calls.size == 1 and @loaded == old @loaded + 1
  claim before Disk.read(_, span, _) { span == old @next }
  claim disk.has_only_read(old disk) and disk.has_passed(old disk, old @next)
  claim if @has_unread() { @next == @file.block_span(@loaded) }

  proof block_is_contiguous(@file, @loaded)
  proof span_has_bytes(@file, @loaded * @file.block_sectors, @next, disk.platter)
  at = @place_of(@loaded)
  half = @buffer.size / 2
  disk.read(@next, edit @buffer[at..at + half])
  prove is_buffered(@file, @contents, @buffer, @loaded)
  @loaded += 1
  if @loaded < @file.block_count { @next = @file.block_span(@loaded) }
}

// Hands the player a block.
pub fn Stream.play(self, block: Int, deliver: fn(Cue, [u8])) {
  // The block has been read, and the one after next hasn't been read over it.
  proved require 0 <= block < @loaded <= block + 2

  claim hand_over.calls.size == 1
  claim any hand_over(cue, bytes, _) returned _ { @is_block(block, cue, bytes) }
  claim every hand_over(cue, bytes, _) returned _ { @is_block(block, cue, bytes) }

  hand_over(@cue(block), @bytes(block), deliver)
}

fn Stream.cue(self, block: Int) -> Cue {
  proved require 0 <= block < @loaded

  offset = @file.blocks.start(block)
  Cue { playback: @playback, track: @track, offset, is_last: block + 1 == @file.block_count }
}

fn Stream.bytes(self, block: Int) -> [u8] {
  proved require 0 <= block < @loaded <= block + 2

  claim result.size == @file.blocks.start(block + 1) - @file.blocks.start(block)
  claim appears_at(@contents, result, @file.blocks.start(block))

  proof block_is_contiguous(@file, block)
  @buffer[@place_of(block)..][..@file.blocks.start(block + 1) - @file.blocks.start(block)]
}

// Claims can't name a closure's calls, so every delivery goes through here.
pub fn hand_over(cue: Cue, bytes: [u8], deliver: fn(Cue, [u8])) { deliver(cue, bytes) }

// The cue and the bytes are those of this block of the stream.
pub spec fn Stream.is_block(self, block: Int, cue: Cue, bytes: [u8]) -> Bool {
  0 <= block < @file.block_count
    and cue.playback == @playback
    and cue.track == @track
    and cue.offset == @file.blocks.start(block)
    and cue.is_last == (block == @file.block_count - 1)
    and cue.offset + bytes.size == @file.blocks.start(block + 1)
    and appears_at(@contents, bytes, cue.offset)
}

// Where a block goes in the buffer.
fn Stream.place_of(self, block: Int) -> Size {
  if block % 2 == 0 { 0 } else { @buffer.size / 2 }
}

// A player that uses the file's rate never starves. Each block starts where the last one ended,
// and lasts until its round is over, or else until the file is.
pub proof fn player_is_fed(stream: Stream, block: Int, cue: Cue, bytes: [u8]) {
  require stream.is_block(block, cue, bytes)

  spec blocks = stream.file.blocks
  spec received = cue.offset + bytes.size

  claim if cue.is_last {
    received == blocks.size
  } else {
    received * 1_000_000 >= (block + 1) * blocks.round * blocks.rate
  }

  claim if block == 0 { cue.offset == 0 }
  claim every next: Cue {
    every more: List<u8> {
      if stream.is_block(block + 1, next, more) { next.offset == received }
    }
  }
}
