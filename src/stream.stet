// One file that's playing. Its buffer has two halves: in each round the player drains one while the
// disk fills the other.

must only panic explicitly

import ./contents { block_is_contiguous, span_has_bytes, stored }
import ./disk { Disk }
import ./geometry { Span, sector_size }
import ./layout { Layout }
import ./playhead { Playhead }

// A film and the tracks that were admitted with it.
pub type Playback = distinct Int

// Says what a piece of a stream is. Track 0 is the film, and the rest count from 1 in the order
// that they were asked for. The offset is the piece's place in its file.
pub data Cue { playback: Playback, track: Size, offset: Size, is_last: Bool }

type Half = first | second

pub type Stream {
  pub readonly playback: Playback,
  pub readonly track: Size,
  pub readonly layout: Frozen<Layout>,
  pub readonly share: Int,  // The time that each round promises it.
  pub readonly playhead: Playhead,
  pub readonly next: Span,  // The block at the playhead, or an earlier one if the file has ended.
  buffer: List<u8>,
  half: Half,                                  // The one that was filled last.
  pub readonly contents: ProofOnly<List<u8>>,  // What its file held when it was admitted.
}
  // The buffer is two rounds of the stream's data, each rounded up by less than a sector.
  claim @buffer.size == 2 * @layout.block_sectors * sector_size
  claim (@buffer.size - 2 * sector_size) * 1_000_000
    < 2 * @layout.blocks.rate * @layout.blocks.round

  claim @next.count == @layout.block_sectors
    and any run in @layout.runs { run.span.zone == @next.zone }
  claim @contents.size == @layout.blocks.size
  claim if @playhead.block < @layout.block_count {
    @layout.holds(@playhead.block * @layout.block_sectors, @next)
  }

  // Unless buffering is owed, it has the block that plays next.
  claim if @playhead.is_buffered and @playhead.block < @layout.block_count {
    is_in_half(@layout, @contents, @buffer, @half, @playhead.block)
  }

// The block's bytes are in that half of the buffer.
spec fn is_in_half(layout: Layout, contents: [u8], buffer: [u8], half: Half, block: Int) -> Bool {
  opaque

  0 <= block < layout.block_count and {
    start = layout.blocks.start(block)
    place = if half is :first { 0 } else { buffer.size / 2 }
    every offset in start..layout.blocks.start(block + 1) {
      buffer.get(place + offset - start) == contents.get(offset)
    }
  }
}

pub fn Stream.new(
  playback: Playback,
  track: Size,
  take layout: Frozen<Layout>,
  disk: Disk,
  playhead: Playhead,
) -> Stream {
  proved require not playhead.is_buffered

  claim identical(result.layout, layout) and result.contents == stored(layout, disk.platter)
  claim result.playback == playback and result.track == track and result.playhead == playhead
  claim result.share == layout.share(disk.timing)

  contents: ProofOnly<List<u8>> = proof_only(stored(layout, disk.platter))
  share = layout.share(disk.timing)
  next = layout.block_span(if playhead.block < layout.block_count { playhead.block } else { 0 })
  buffer = List.filled(layout.buffer_size(), u8(0))
  Stream { playback, track, layout, share, playhead, next, buffer, half: :second, contents }
}

// The same stream, wherever its playhead is.
pub spec fn Stream.is_same_as(self, other: Stream) -> Bool {
  identical(@layout, other.layout)
    and @playback == other.playback
    and @track == other.track
    and @contents == other.contents
    and @share == other.share
}

// Whether its file reaches as far as the playhead.
fn Stream.has_block(self) -> Bool { @playhead.block < @layout.block_count }

// Whether it's handed a block in the next round.
pub fn Stream.is_due(self) -> Bool { @playhead.is_due() and @has_block() }

pub fn Stream.has_unread(self) -> Bool { not @playhead.is_buffered and @has_block() }

pub fn Stream.set_playhead(edit self, playhead: Playhead) {
  proved require @playhead.can_become(playhead)

  claim @is_same_as(old self) and @playhead == playhead

  if playhead.block < @layout.block_count { @next = @layout.block_span(playhead.block) }
  @playhead = playhead
}

// Does any buffering that's owed.
pub fn Stream.load(edit self, edit disk: Disk) {
  proved require disk.can_transfer(@next), stored(@layout, disk.platter) == @contents

  claim is_topped_up(old self, self)

  // A block only counts as buffered once the disk has read it.
  claim before Disk.read(_, span, _) { span == old @next }
  claim if (old self).has_unread() {
    Disk.read.calls.size == 1
      and disk.has_only_read(old disk)
      and disk.has_passed(old disk, old @next)
  } else {
    identical(disk, old disk)
  }

  // The block that was read before it may still be playing, and stays in the buffer.
  claim every block: Int {
    if is_in_half(@layout, @contents, old @buffer, old @half, block) {
      is_in_half(@layout, @contents, @buffer, old @half, block)
    }
  }

  if @has_unread() {
    proof block_is_contiguous(@layout, @playhead.block)
    proof span_has_bytes(@layout, @playhead.block * @layout.block_sectors, @next, disk.platter)
    @half = if @half is :first { :second } else { :first }
    at = @half_start()
    size = @buffer.size / 2
    disk.read(@next, edit @buffer[at..at + size])
    prove is_in_half(@layout, @contents, @buffer, @half, @playhead.block)
  }

  @playhead.is_buffered = true
}

// The same stream in the same place, with no buffering owed.
pub spec fn is_topped_up(before: Stream, after: Stream) -> Bool {
  after.is_same_as(before) and after.playhead == Playhead { ..before.playhead, is_buffered: true }
}

// Hands the player the block at the playhead.
pub fn Stream.play(self, deliver: fn(Cue, [u8])) {
  proved require @is_due()

  claim hand_over.calls.size == 1
  claim any hand_over(cue, bytes, _) returned _ { @is_block(@playhead.block, cue, bytes) }
  claim every hand_over(cue, bytes, _) returned _ { @is_block(@playhead.block, cue, bytes) }

  hand_over(@cue(), @bytes(), deliver)
}

fn Stream.cue(self) -> Cue {
  block = @playhead.block
  offset = @layout.blocks.start(block)
  Cue { playback: @playback, track: @track, offset, is_last: block + 1 == @layout.block_count }
}

fn Stream.bytes(self) -> [u8] {
  proved require @is_due()

  spec start = @layout.blocks.start(@playhead.block)

  claim result.size == @layout.blocks.start(@playhead.block + 1) - start
  claim appears_at(@contents, result, start)

  block = @playhead.block
  @buffer[@half_start()..][..@layout.blocks.start(block + 1) - @layout.blocks.start(block)]
}

// Claims can't name a closure's calls, so every delivery goes through here.
pub fn hand_over(cue: Cue, bytes: [u8], deliver: fn(Cue, [u8])) { deliver(cue, bytes) }

// The cue and the bytes are those of this block of the stream.
pub spec fn Stream.is_block(self, block: Int, cue: Cue, bytes: [u8]) -> Bool {
  0 <= block < @layout.block_count
    and cue.playback == @playback
    and cue.track == @track
    and cue.offset == @layout.blocks.start(block)
    and cue.is_last == (block == @layout.block_count - 1)
    and cue.offset + bytes.size == @layout.blocks.start(block + 1)
    and appears_at(@contents, bytes, cue.offset)
}

fn Stream.half_start(self) -> Size {
  if @half is :first { 0 } else { @buffer.size / 2 }
}

// A player that uses the file's rate never starves. Each block starts where the last one ended,
// and lasts until its round is over, or else until the file is.
pub proof fn player_is_fed(stream: Stream, block: Int, cue: Cue, bytes: [u8]) {
  require stream.is_block(block, cue, bytes)

  spec blocks = stream.layout.blocks
  spec received = cue.offset + bytes.size

  claim if cue.is_last {
    received == blocks.size
  } else {
    received * 1_000_000 >= (block + 1) * blocks.round * blocks.rate
  }

  claim if block == 0 { cue.offset == 0 }
  claim every next: Cue {
    every more: List<u8> {
      if stream.is_block(block + 1, next, more) { next.offset == received }
    }
  }
}

// A file that plays at least a byte a round is never silent for one, and ends with its last byte.
pub proof fn no_block_is_empty(stream: Stream, block: Int, cue: Cue, bytes: [u8]) {
  require stream.is_block(block, cue, bytes)

  spec blocks = stream.layout.blocks

  claim if blocks.round * blocks.rate >= 1_000_000 {
    bytes.size >= 1 and cue.is_last == (cue.offset + bytes.size == blocks.size)
  }
}

// Whatever its file's rate, a block starts within a byte of its time. So streams that are on the
// same block are at the same moment of the film.
pub proof fn block_starts_on_time(stream: Stream, block: Int, cue: Cue, bytes: [u8]) {
  require stream.is_block(block, cue, bytes)

  spec blocks = stream.layout.blocks

  claim (cue.offset - 1) * 1_000_000 < block * blocks.round * blocks.rate <= cue.offset * 1_000_000
}
