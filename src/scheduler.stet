// Decides who may play, and shares out the disk's time in rounds. What the streams do with their
// part of a round is in serving.stet, and what the uploads do with theirs is in upload_queue.stet.

must only panic explicitly

import ./blocks { RoundLength }
import ./contents { differ_only_in, stored }
import ./disk { Disk, Pace, end_of_time }
import ./geometry { Timing }
import ./layout { Layout }
import ./playhead { Playhead }
import ./serving {
  are_distinct, are_in_step, are_served, have_moved_on, is_paid_for, move_on, no_time_has_passed,
  play_blocks, promise,
}
import ./stream { Cue, Playback, Stream, hand_over }
import ./upload { Upload }
import ./upload_queue {
  can_copy, copy_in_background, has_served_the_first, have_copied, is_apart_from,
}

// The round that a refused playback would have needed, including the upload reserve, beside the one
// that there is.
pub data Busy { needed: Duration, round: Duration }

// How a round was spent. Playback was `promised` some of it, and used `reading` of that.
pub data RoundReport { promised: Duration, reading: Duration, uploading: Duration }

pub type Scheduler {
  pub readonly round: RoundLength,
  pub readonly reserve: Size,  // How much of a round `admit` keeps for uploads.
  pub readonly rounds_done: Size,
  pub readonly disk: Disk,
  pub readonly streams: List<Stream>,
  admitted: Size,
}
  // A round is never overbooked, and each stream's share covers the slowest of its blocks.
  claim promise(@disk.timing, @streams) <= @round
  claim every stream in @streams { is_paid_for(stream, @disk.timing) }

  // The reserve fits in a round, but may have been raised past what the promise leaves of one.
  claim @reserve <= @round

  // No file has changed since its stream was admitted.
  claim every stream in @streams { stored(stream.layout, @disk.platter) == stream.contents }

  // No round has run late, or lasts longer than the blocks that play in it.
  claim @disk.clock == @rounds_done * @round and @disk.clock <= end_of_time
  claim every stream in @streams { stream.layout.blocks.round == @round }

  // A film and its tracks are always at the same position.
  claim are_in_step(@streams)

  // A playback and a track name just one stream.
  claim are_distinct(@streams) and every stream in @streams { Int(stream.playback) < @admitted }

  // Only a round uses the disk.
  claim every pub method except [run_round, erase] { identical(@disk, old @disk) }

pub fn Scheduler.new(timing: Timing, pace: Pace, round: RoundLength) -> Scheduler {
  Scheduler {
    round,
    reserve: 0,
    rounds_done: 0,
    disk: Disk.new(timing, pace),
    streams: [],
    admitted: 0,
  }
}

// How much of the next round belongs to playback.
pub fn Scheduler.promised(self) -> Int {
  claim result == promise(@disk.timing, @streams) and 0 <= result <= @round

  if @streams.is_empty() { 0 } else { @disk.timing.sweep_travel() + @shares() }
}

fn Scheduler.shares(self) -> Int { @streams.sum(stream => stream.share) }

// Streams that are running keep their shares, even if that leaves uploads less than the reserve.
pub fn Scheduler.set_reserve(edit self, reserve: Size) {
  proved require reserve <= @round

  @reserve = reserve
}

pub spec fn Scheduler.differs_only_in_reserve(self, before: Scheduler) -> Bool {
  identical(self, Scheduler { ..before, reserve: @reserve })
}

// Starts all of the files, or none. Their first blocks are read in the next round, and play in the
// one after.
pub fn Scheduler.admit(edit self, layouts: [Frozen<Layout>], start: Playhead) -> Playback
    fails Busy {
  require not layouts.is_empty()
  proved require not start.is_buffered
  proved require every layout in layouts {
    layout.blocks.round == @round and layout.suits(@disk.timing)
  }

  // It's refused only if the worst case and the reserve don't fit, and a refusal changes nothing.
  spec booked = (old @disk).timing.sweep_travel() + (old @streams).sum(stream => stream.share)
  claim fails == (booked + layouts.sum(layout => layout.share(@disk.timing)) + @reserve > @round)
  claim if fails { identical(self, old self) }

  // Otherwise the running streams are left alone, and each file gets one that starts with the rest.
  claim if succeeds {
    @streams.size == old @streams.size + layouts.size
      and identical(@streams[..old @streams.size], old @streams)
      and every track, layout in layouts {
        stream = @streams[old @streams.size + track]
        identical(stream.layout, layout)
          and stream.share == layout.share(@disk.timing)
          and stream.playback == result
          and stream.track == track
          and stream.playhead == start
      }
  }

  claim if succeeds {
    every stream in old @streams { stream.playback != result }
  }

  needed = @round_with(layouts) + @reserve
  if needed > @round {
    // It takes billions of tracks to pass 64 bits, and so long a Duration already means forever.
    fail Busy { needed: (Int.of(needed) else Int.max_value()) * 1us, round: @round * 1us }
  }

  playback = Playback(@admitted)
  @admitted = Size.of(@admitted + 1) else playbacks_have_run_out()
  for track, layout in layouts {
    invariant @streams.sum(stream => stream.share)
      == (old @streams).sum(stream => stream.share)
        + layouts[..track].sum(each => each.share(@disk.timing))

    @streams.push(Stream.new(playback, track, layout, @disk, start))
  }

  playback
}

// The longest that a round's reads could take if these files played too.
fn Scheduler.round_with(self, layouts: [Frozen<Layout>]) -> i128 {
  claim result
    == @disk.timing.sweep_travel()
      + @streams.sum(stream => stream.share)
      + layouts.sum(layout => layout.share(@disk.timing))

  timing = @disk.timing
  i128(timing.sweep_travel() + @shares()) + layouts.sum(layout => i128(layout.share(timing)))
}

pub fn playbacks_have_run_out() -> never { panic("the volume has started 2^56 playbacks") }

// No two files share a run, so the first one tells them apart.
pub fn Scheduler.is_reading(self, layout: Frozen<Layout>) -> Bool {
  claim if every stream in @streams {
    identical(stream.layout, layout) or stream.layout.is_apart(layout)
  } {
    result == any stream in @streams { identical(stream.layout, layout) }
  }

  @streams.any(stream => stream.layout.runs[0] == layout.runs[0])
}

// Only the scheduler may edit its disk, so it passes this on, for a file that no stream is reading.
pub fn Scheduler.erase(edit self, layout: Layout, written: Size) {
  proved require every stream in @streams { stream.layout.is_apart(layout) }

  claim @differs_only_in_platter(old self)
  claim differ_only_in(layout, old @disk.platter, @disk.platter)

  contents.erase(layout, written, edit @disk)
}

pub spec fn Scheduler.differs_only_in_platter(self, before: Scheduler) -> Bool {
  identical(self, Scheduler { ..before, disk: @disk })
    and @disk.differs_only_in_platter(before.disk)
}

// Where a playback is, or none if it has ended.
pub fn Scheduler.playhead(self, playback: Playback) -> Playhead? {
  claim (result is not none) == any stream in @streams { stream.playback == playback }
  claim every stream in @streams {
    if stream.playback == playback { result == stream.playhead }
  }

  @streams.first_where(stream => stream.playback == playback)?.playhead
}

// Gives a film and all of its tracks a new playhead. They keep their shares, which cover any block.
pub fn Scheduler.set_playhead(edit self, playback: Playback, head: Playhead) {
  proved require @playhead(playback) is some(was) and was.can_become(head)

  claim @has_set_playhead(old self, playback, head)

  for i in 0..@streams.size {
    invariant every j in 0..i {
      has_playhead_set((old @streams)[j], @streams[j], playback, head)
    }

    invariant every j in i..@streams.size { identical(@streams[j], (old @streams)[j]) }

    if @streams[i].playback == playback { @streams[i].set_playhead(head) }
  }
}

// Each of the playback's streams has this playhead, and nothing else has changed.
pub spec fn Scheduler.has_set_playhead(
  self,
  before: Scheduler,
  playback: Playback,
  head: Playhead,
) -> Bool {
  identical(self, Scheduler { ..before, streams: @streams })
    and @streams.size == before.streams.size
    and every i, stream in @streams { has_playhead_set(before.streams[i], stream, playback, head) }
}

spec fn has_playhead_set(was: Stream, stream: Stream, playback: Playback, head: Playhead) -> Bool {
  if was.playback == playback {
    stream.is_same_as(was) and stream.playhead == head
  } else {
    identical(stream, was)
  }
}

// Stops a film and its tracks, and returns whether they were playing.
pub fn Scheduler.stop(edit self, playback: Playback) -> Bool {
  claim identical(@streams, (old @streams).filter(stream => stream.playback != playback))

  before = @streams.size
  @streams.retain(stream => stream.playback != playback)
  @streams.size < before
}

// Runs one round. It calls `deliver` with what each stream plays in it, and while that plays come
// the streams' reads, and then the uploads' writes.
pub fn Scheduler.run_round(
  edit self,
  edit uploads: [Upload],
  deliver: fn(Cue, [u8]),
) -> RoundReport {
  proved require can_copy(uploads, @disk.timing, @disk.platter)
  proved require every stream in @streams { is_apart_from(stream.layout, uploads) }

  claim @rounds_done == old @rounds_done + 1
  claim @round == old @round and @disk.timing == old @disk.timing
  claim result.reading <= result.promised and result.promised.micros() == (old self).promised()

  // The report gives the times that the disk itself counted.
  claim result.reading.micros() == @disk.time_reading - old @disk.time_reading
  claim result.uploading.micros() == @disk.time_writing - old @disk.time_writing

  // Uploads get only the time that wasn't promised, and none of it before the reads are done.
  claim result.promised.micros() + result.uploading.micros() <= @round
  claim before Disk.read(_, _, _) { Disk.write never called }

  // They lose no bytes and change no other file, and only wait if that time has run out.
  claim have_copied(old uploads, uploads, old @disk.platter, @disk.platter)
  claim every upload in uploads {
    if upload.is_waiting() {
      result.promised.micros() + result.uploading.micros() + @disk.timing.time_for_a_sector()
        > @round
    }
  }

  claim if result.promised.micros() + @disk.timing.time_for_a_sector() <= @round {
    has_served_the_first(old uploads, uploads)
  }

  claim are_served(old @streams)
  claim before hand_over(_, _, _) { no_time_has_passed() }
  claim have_moved_on(old @streams, @streams) and @promised() <= (old self).promised()

  if @disk.clock > end_of_time - @round { clock_has_run_out() }
  next_round = @next_round()
  start = @disk.clock
  promised = @promised()
  leftover = @leftover()

  play_blocks(@streams, deliver)
  move_on(edit @streams, edit @disk)
  prove every stream in @streams {
    stream.layout.blocks.round == @round
      and is_paid_for(stream, @disk.timing)
      and is_apart_from(stream.layout, uploads)
      and stored(stream.layout, @disk.platter) == stream.contents
  }

  reads_end = @disk.clock
  reading = reads_end - start

  copy_in_background(edit uploads, edit @disk, leftover)
  uploading = @disk.clock - reads_end

  @disk.idle_until(start + @round)
  @rounds_done = next_round
  RoundReport { promised: promised * 1us, reading: reading * 1us, uploading: uploading * 1us }
}

// These two can't be written out in `run_round`. It takes the type's claims to show that they're in
// range, and claims can't prove a guard in a function that's passed an importer's closure.
fn Scheduler.next_round(self) -> Size { @rounds_done + 1 }

fn Scheduler.leftover(self) -> Size { @round - @promised() }

fn clock_has_run_out() -> never {
  panic("the disk has run for 146,000 years of simulated time")
}
