// One file that's playing. Its buffer has two halves: in each round the player drains one while the
// disk fills the other.

import ./disk { Disk }
import ./geometry { Span, Timing, sector_size }
import ./layout { Layout }

// A film and the tracks that were admitted with it.
pub type Playback = distinct Int

// Says what a piece of a stream is. Track 0 is the film, and the rest count from 1 in the order
// that they were asked for. The offset is the piece's place in its file.
pub data Cue { playback: Playback, track: Size, offset: Size, is_last: Bool }

pub type Stream {
  pub readonly playback: Playback,
  pub readonly track: Size,
  pub readonly file: Frozen<Layout>,
  pub readonly share: Int,  // The time that each round promises it.
  pub readonly first_round: Int,  // The round in which block 0 plays.
  pub readonly loaded: Size,  // How many blocks have been read.
  pub readonly next: Span,  // The block to read next, or the last one once they've all been read.
  buffer: List<u8>,
}
  // The buffer is two rounds of the stream's data, each rounded up by less than a sector.
  claim @buffer.size == 2 * @file.block_sectors * sector_size
  claim (@buffer.size - 2 * sector_size) * 1_000_000 < 2 * @file.blocks.rate * @file.blocks.round

  claim @next.count == @file.block_sectors and any run in @file.runs { run.span.zone == @next.zone }

pub fn Stream.new(
  playback: Playback,
  track: Size,
  take file: Frozen<Layout>,
  timing: Timing,
  first_round: Int,
) -> Stream {
  share = file.share(timing)
  next = file.block_span(0)
  buffer = List.filled(file.buffer_size(), u8(0))
  Stream { playback, track, file, share, first_round, loaded: 0, next, buffer }
}

pub fn Stream.has_unread(self) -> Bool { @loaded < @file.block_count }

pub fn Stream.load(edit self, edit disk: Disk) {
  require @has_unread()

  // A block only counts as loaded once the disk has read it.
  claim Disk.read.calls.size == 1 and @loaded == old @loaded + 1
  claim before Disk.read(_, span, _) { span == old @next }
  claim disk.has_only_read(old disk) and disk.has_passed(old disk, old @next)
  claim if @has_unread() { @next == @file.block_span(@loaded) }

  half = @buffer.size / 2
  disk.read(@next, edit @buffer[@loaded % 2 * half..][..half])
  @loaded += 1
  if @has_unread() { @next = @file.block_span(@loaded) }
}

// Hands the player a block.
pub fn Stream.play(self, block: Size, deliver: fn(Cue, [u8])) {
  // The block has been read, and the one after next hasn't been read over it.
  proved require block < @loaded <= block + 2

  offset = @file.blocks.start(block)
  size = @file.blocks.start(block + 1) - offset
  cue = Cue { playback: @playback, track: @track, offset, is_last: block + 1 == @file.block_count }
  deliver(cue, @buffer[block % 2 * (@buffer.size / 2)..][..size])
}
