// Where a playback has got to. It counts in blocks, each of which plays for one round.

must only panic explicitly

import ./blocks { RoundLength }
import ./geometry { Count }

pub data Playhead {
  length: Count,              // That of the playback's longest file.
  block: Size,                // The one that plays next.
  is_buffered: Bool = false,  // Whether a round has read that block of each file that has one.
  is_paused: Bool = false,
  is_looping: Bool = false,
} where block < length

// The block that plays at a position, or none if that's outside a playback of this many blocks.
pub fn block_at(position: Duration, round: RoundLength, length: Count) -> Size? {
  claim (result is not none) == (0 <= position.micros() < length * round)
  claim if result is some(block) { block < length and is_block_at(block, position, round) }

  block = position.micros() / round
  if position < 0s or block >= length { none } else { block }
}

// The block starts at the position, rounded down to a whole round.
pub spec fn is_block_at(block: Int, position: Duration, round: Int) -> Bool {
  block * round <= position.micros() < (block + 1) * round
}

// Whether its blocks are handed over in the next round.
pub fn Playhead.is_due(self) -> Bool { @is_buffered and not @is_paused }

// Whether the next round is the playback's last.
pub fn Playhead.is_ending(self) -> Bool { @is_due() and @block + 1 == @length and not @is_looping }

// Where it is once its block has been handed over.
pub fn Playhead.advanced(self) -> Playhead {
  proved require @is_due() and not @is_ending()

  block = if @block + 1 < @length { @block + 1 } else { 0 }
  Playhead { ..self, block, is_buffered: false }
}

// Only reading a block can make it buffered.
pub spec fn Playhead.can_become(self, next: Playhead) -> Bool {
  not next.is_buffered or (@is_buffered and next.block == @block)
}

// A playback may only end by playing its last block, with looping off.
pub spec fn Playhead.may_end(self) -> Bool {
  @block == @length - 1 and @is_buffered and not @is_paused and not @is_looping
}

// A round moves it on by a block if one was due, and leaves no buffering owed, even between laps.
pub spec fn Playhead.is_a_round_after(self, before: Playhead) -> Bool {
  reached = if before.is_buffered and not before.is_paused {
    before.block + 1
  } else {
    before.block
  }

  @is_buffered
    and @length == before.length
    and @is_paused == before.is_paused
    and @is_looping == before.is_looping
    and @block == if @is_looping and reached == @length { 0 } else { reached }
}
