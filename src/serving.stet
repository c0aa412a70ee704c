// The streams' part of a round. `play_blocks` hands over the blocks that are due, and `move_on`
// reads the next ones within the time that was promised.

must only panic explicitly

import ./contents { stored }
import ./disk { Disk, end_of_time }
import ./geometry { Timing, depth_grows, share_covers_read }
import ./playhead { Playhead }
import ./stream { Cue, Stream, hand_over, is_topped_up }

// The longest that a round's reads of these streams can take.
pub spec fn promise(timing: Timing, streams: [Stream]) -> Int {
  if streams.size == 0 { 0 } else { timing.sweep_travel() + streams.sum(stream => stream.share) }
}

pub spec fn are_distinct(streams: [Stream]) -> Bool {
  opaque

  every i, one in streams {
    every j, other in streams {
      i == j or one.playback != other.playback or one.track != other.track
    }
  }
}

pub spec fn are_in_step(streams: [Stream]) -> Bool {
  opaque

  every one in streams {
    every other in streams {
      one.playback != other.playback or one.playhead == other.playhead
    }
  }
}

pub spec fn is_paid_for(stream: Stream, timing: Timing) -> Bool {
  stream.share >= 0
    and stream.layout.costs_at_most(timing, stream.share)
    and stream.layout.suits(timing)
}

pub fn play_blocks(streams: [Stream], deliver: fn(Cue, [u8])) {
  claim are_served(streams)

  for i, stream in streams {
    invariant are_served(streams[..i])

    if stream.is_due() { stream.play(deliver) }
  }
}

// Each stream that was due was handed the block at its playhead, once, and nothing else was handed
// over.
pub spec fn are_served(streams: [Stream]) -> Bool {
  hand_over.calls.size == streams.count(stream => is_owed_a_block(stream))
    and (every stream in streams {
      not is_owed_a_block(stream) or any hand_over(cue, bytes, _) returned _ {
        stream.is_block(stream.playhead.block, cue, bytes)
      }
    })
    and every hand_over(cue, bytes, _) returned _ {
      any stream in streams {
        is_owed_a_block(stream) and stream.is_block(stream.playhead.block, cue, bytes)
      }
    }
}

// These are the only reasons for which a stream may be handed nothing.
spec fn is_owed_a_block(stream: Stream) -> Bool {
  stream.playhead.is_buffered
    and not stream.playhead.is_paused
    and stream.playhead.block < stream.layout.block_count
}

// Nothing has moved the disk's clock on.
pub spec fn no_time_has_passed() -> Bool {
  Disk.read never called and Disk.write never called and Disk.idle_until never called
}

// Gets the streams ready for the next round, once this one's blocks have been handed over.
pub fn move_on(edit streams: List<Stream>, edit disk: Disk) {
  proved require can_read(streams, disk)

  claim disk.has_only_read(old disk)
  claim disk.clock <= old disk.clock + promise(disk.timing, old streams)
  claim streams.sum(stream => stream.share) <= (old streams).sum(stream => stream.share)
  claim if are_distinct(old streams) { are_distinct(streams) }
  claim have_moved_on(old streams, streams)
  claim if are_in_step(old streams) { are_in_step(streams) }

  drop_finished(edit streams)
  spec kept = streams
  advance(edit streams)
  prove every was in kept {
    any stream in streams { has_advanced(was, stream) }
  }

  prove every stream in streams {
    any was in old streams { has_advanced(was, stream) }
  }

  top_up(edit streams, edit disk)
}

spec fn can_read(streams: [Stream], disk: Disk) -> Bool {
  disk.clock + promise(disk.timing, streams) <= end_of_time and every stream in streams {
    is_paid_for(stream, disk.timing) and stored(stream.layout, disk.platter) == stream.contents
  }
}

// Each stream is a round further on. None is dropped unless its whole playback has played to the
// end, and none appears from nowhere.
pub spec fn have_moved_on(were: [Stream], streams: [Stream]) -> Bool {
  (every was in were {
    was.playhead.may_end() or any stream in streams { has_moved_on(was, stream) }
  })
    and every stream in streams {
      any was in were { has_moved_on(was, stream) }
    }
}

spec fn has_moved_on(was: Stream, stream: Stream) -> Bool {
  stream.is_same_as(was) and stream.playhead.is_a_round_after(was.playhead)
}

// What a visitor can count on after any round, whatever anyone did before it.
pub proof fn nobody_is_left_waiting(were: [Stream], streams: [Stream]) {
  require have_moved_on(were, streams), are_in_step(were)

  // Only a pause keeps a playback waiting for a second round.
  claim every stream in streams { stream.playhead.is_paused or stream.playhead.is_due() }

  // One that's paused or looping never loses its place.
  claim every was in were {
    if was.playhead.is_paused or was.playhead.is_looping { goes_on(was, streams) }
  }

  // No film goes on without one of its tracks, and no track without its film.
  claim every was in were {
    every stream in streams { stream.playback != was.playback or goes_on(was, streams) }
  }
}

spec fn goes_on(was: Stream, streams: [Stream]) -> Bool {
  any stream in streams { stream.is_same_as(was) }
}

// Drops the streams of each playback that ends with this round.
fn drop_finished(edit streams: List<Stream>) {
  proved require every stream in streams { stream.share >= 0 }

  claim streams.sum(stream => stream.share) <= (old streams).sum(stream => stream.share)
  claim if are_distinct(old streams) { are_distinct(streams) }
  claim every stream in streams {
    not stream.playhead.is_ending() and any before in old streams { identical(before, stream) }
  }

  claim every before in old streams {
    before.playhead.is_ending() or any stream in streams { identical(before, stream) }
  }

  streams.retain(stream => not stream.playhead.is_ending())
}

// Moves each playback past the blocks that it has just been handed.
fn advance(edit streams: [Stream]) {
  proved require every stream in streams { not stream.playhead.is_ending() }

  claim streams.size == old streams.size
    and every i, stream in streams { has_advanced((old streams)[i], stream) }
  claim streams.sum(stream => stream.share) == (old streams).sum(stream => stream.share)
  claim if are_distinct(old streams) { are_distinct(streams) }

  for i in 0..streams.size {
    invariant every j in 0..i { has_advanced((old streams)[j], streams[j]) }
    invariant every j in i..streams.size { identical(streams[j], (old streams)[j]) }

    head = streams[i].playhead
    if head.is_due() { streams[i].set_playhead(head.advanced()) }
  }
}

// It will have moved on by a round, once it's buffered.
spec fn has_advanced(was: Stream, stream: Stream) -> Bool {
  stream.is_same_as(was)
    and Playhead { ..stream.playhead, is_buffered: true }.is_a_round_after(was.playhead)
}

// Reads each stream's next block, unless it's buffered already or the file has ended.
fn top_up(edit streams: [Stream], edit disk: Disk) {
  proved require can_read(streams, disk)

  claim disk.has_only_read(old disk)
  claim disk.clock <= old disk.clock + promise(disk.timing, old streams)
  claim streams.sum(stream => stream.share) == (old streams).sum(stream => stream.share)
  claim if are_distinct(old streams) { are_distinct(streams) }
  claim every before in old streams {
    any after in streams { is_topped_up(before, after) }
  }

  claim every after in streams {
    any before in old streams { is_topped_up(before, after) }
  }

  streams.sort_by(stream => stream.next.first_track())
  spec sorted = streams
  sweep(edit streams, edit disk)
  prove every before in sorted {
    any after in streams { is_topped_up(before, after) }
  }
}

// Makes the reads in one pass from the outer edge inward.
fn sweep(edit streams: [Stream], edit disk: Disk) {
  proved require every j, later in streams {
    every i in 0..j { streams[i].next.first_track() <= later.next.first_track() }
  }

  proved require can_read(streams, disk)

  claim disk.has_only_read(old disk)
  claim disk.clock <= old disk.clock + promise(disk.timing, old streams)
  claim streams.size == old streams.size
    and every i, stream in streams { is_topped_up((old streams)[i], stream) }

  timing = disk.timing

  // How far in the sweep has come.
  spec var reached = 0
  for i in 0..streams.size {
    invariant disk.has_only_read(old disk) and 0 <= reached <= timing.stroke
    invariant every j in 0..i { is_topped_up((old streams)[j], streams[j]) }
    invariant every j in i..streams.size { identical(streams[j], (old streams)[j]) }
    invariant every j in i..streams.size {
      reached <= timing.depth((old streams)[j].next.first_track())
    }

    invariant i > 0 or disk.clock == old disk.clock

    // The time so far, and the arm's way back to `reached`, are paid for by one stroke to get to
    // the first read, the sweep's own travel, and the shares of the streams that have been served.
    invariant disk.clock - old disk.clock + (timing.depth(disk.track) - reached).abs()
      <= timing.stroke + reached + (old streams)[..i].sum(stream => stream.share)

    prove identical(streams[i], (old streams)[i]) and is_paid_for(streams[i], timing)
    prove (old streams)[..i].sum(stream => stream.share)
      <= (old streams).sum(stream => stream.share)
    prove disk.clock <= end_of_time
    proof next_is_paid_for(streams[i], timing)
    prove every j in i..streams.size {
      timing.depth(streams[i].next.first_track())
        <= timing.depth((old streams)[j].next.first_track())
    } by {
      depth_grows(timing, streams[i].next.first_track(), (old streams)[j].next.first_track())
    }

    proof share_covers_read(timing, disk.track, streams[i].next)
    spec reached = if streams[i].has_unread() {
      timing.depth(streams[i].next.first_track())
    } else {
      reached
    }

    streams[i].load(edit disk)
  }
}

proof fn next_is_paid_for(stream: Stream, timing: Timing) {
  require is_paid_for(stream, timing)

  claim timing.reaches(stream.next.zone) and stream.next.first_track() < timing.tracks
  claim timing.share(stream.next.zone, stream.next.count) <= stream.share
}
