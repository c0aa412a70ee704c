// Decides who may play, and shares out the disk's time in rounds.

import ./blocks { RoundLength }
import ./disk { Disk }
import ./geometry { Timing }
import ./layout { Layout }
import ./stream { Playback, Stream }

// The round that a refused playback would have needed, beside the one that there is.
pub data Busy { needed: Duration, round: Duration }

pub type Scheduler {
  pub readonly round: RoundLength,
  pub readonly rounds_done: Size,
  pub readonly disk: Disk,
  pub readonly streams: List<Stream>,
  admitted: Size,
}
  // A round is never overbooked, and each stream's share covers the slowest of its blocks.
  claim promise(@disk.timing, @streams) <= @round
  claim every stream in @streams {
    stream.share >= 0 and stream.file.costs_at_most(@disk.timing, stream.share)
  }

spec fn promise(timing: Timing, streams: [Stream]) -> Int {
  if streams.size == 0 { 0 } else { timing.sweep_travel() + streams.sum(stream => stream.share) }
}

pub fn Scheduler.new(take disk: Disk, round: RoundLength) -> Scheduler {
  Scheduler { round, rounds_done: 0, disk, streams: [], admitted: 0 }
}

// How much of the next round belongs to playback.
pub fn Scheduler.promised(self) -> Int {
  claim result == promise(@disk.timing, @streams)

  if @streams.is_empty() { 0 } else { @disk.timing.sweep_travel() + @shares() }
}

fn Scheduler.shares(self) -> Int { @streams.sum(stream => stream.share) }

// Starts all of the files, or none. Their first blocks are read in the next round, and play in the
// one after.
pub fn Scheduler.admit(edit self, files: [Frozen<Layout>]) -> Playback fails Busy {
  require not files.is_empty()

  // It's refused only if the worst case doesn't fit, and a refusal changes nothing.
  claim fails == (old @round_with(files) > @round)
  claim if fails { identical(self, old self) }

  // Otherwise the running streams are left alone, and each file gets one that starts with the rest.
  claim if succeeds {
    @streams.size == old @streams.size + files.size
      and identical(@streams[..old @streams.size], old @streams)
      and every track, file in files {
        stream = @streams[old @streams.size + track]
        identical(stream.file, file)
          and stream.playback == result
          and stream.track == track
          and stream.first_round == @rounds_done + 1
      }
  }

  needed = @round_with(files)
  if needed > @round { fail Busy { needed: needed * 1us, round: @round * 1us } }

  playback = Playback(@admitted)
  @admitted += 1
  for track, file in files {
    @streams.push(Stream.new(playback, track, file, @disk.timing, @rounds_done + 1))
  }

  playback
}

// The longest that a round's reads could take if these files played too.
pub fn Scheduler.round_with(self, files: [Frozen<Layout>]) -> Int {
  timing = @disk.timing
  timing.sweep_travel() + @shares() + files.sum(file => file.share(timing))
}

// Stops a film and its tracks, and returns whether they were playing.
pub fn Scheduler.stop(edit self, playback: Playback) -> Bool {
  claim identical(@streams, (old @streams).filter(stream => stream.playback != playback))

  before = @streams.size
  @streams.retain(stream => stream.playback != playback)
  @streams.size < before
}
