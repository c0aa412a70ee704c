// The simulated disk: its sectors, its arm, and a clock that each transfer moves on.

must only panic explicitly

import ./geometry { Sectors, Span, Timing, sector_size }
import ./platter { Platter, differ_only_within, is_overwritten }

// A `typical` disk follows the platter as it turns, and so usually beats its stated timing. A
// `worst` one takes all of the stated time for every transfer.
pub type Pace = typical | worst

// No transfer starts later than this, so that its end fits in 64 bits. It's 146,000 years.
pub const end_of_time = 1 << 62

pub type Time = Int where it >= 0

pub type Disk {
  pub readonly timing: Timing,
  pub readonly platter: Platter,
  pub readonly clock: Time,     // In microseconds.
  pub readonly track: Sectors,  // Where the arm is.
  pace: Pace,

  // All the time that it has spent on each job. The rest of the clock's time was idle.
  pub readonly time_reading: Int,
  pub readonly time_writing: Int,
}
  claim 0 <= @track < @timing.tracks
  claim @time_reading >= 0 and @time_writing >= 0 and @time_reading + @time_writing <= @clock
  claim every pub method except [write, erase] { identical(@platter, old @platter) }

// All of the time since `before` was counted as reading, and no byte has changed.
pub spec fn Disk.has_only_read(self, before: Disk) -> Bool {
  @timing == before.timing
    and identical(@platter, before.platter)
    and @time_writing == before.time_writing
    and @time_reading - before.time_reading == @clock - before.clock
    and @clock >= before.clock
}

// All of the time since `before` was counted as writing.
pub spec fn Disk.has_only_written(self, before: Disk) -> Bool {
  @timing == before.timing
    and @time_reading == before.time_reading
    and @time_writing - before.time_writing == @clock - before.clock
    and @clock >= before.clock
}

// The arm has come to the end of the span, within the stated timing.
pub spec fn Disk.has_passed(self, before: Disk, span: Span) -> Bool {
  @track == span.last_track()
    and @clock <= before.clock + before.timing.worst_time(before.track, span)
}

pub fn Disk.new(timing: Timing, pace: Pace) -> Disk {
  Disk {
    timing,
    platter: Platter.new(),
    clock: 0,
    track: 0,
    pace,
    time_reading: 0,
    time_writing: 0,
  }
}

pub fn Disk.read(edit self, span: Span, edit bytes: [u8]) {
  require bytes.size == span.count * sector_size, @can_transfer(span)

  claim every i, byte in bytes { byte == @platter.byte(span.first_sector() * sector_size + i) }
  claim @has_only_read(old self) and @has_passed(old self, span)

  time = @transfer(span)
  @time_reading += time
  @platter.read(span.first_sector() * sector_size, edit bytes)
}

pub fn Disk.write(edit self, span: Span, bytes: [u8]) {
  require bytes.size == span.count * sector_size, @can_transfer(span)

  claim is_overwritten(old @platter, @platter, span.first_sector() * sector_size, bytes)
  claim @has_only_written(old self) and @has_passed(old self, span)

  time = @transfer(span)
  @time_writing += time
  @platter.write(span.first_sector() * sector_size, bytes)
}

// Frees the memory that simulates the span. A real disk has no such step, so it takes no time.
pub fn Disk.erase(edit self, span: Span) {
  claim differ_only_within(
    old @platter,
    @platter,
    span.first_sector() * sector_size,
    span.count * sector_size,
  )
  claim @differs_only_in_platter(old self)

  @platter.erase(span.first_sector() * sector_size, span.count * sector_size)
}

pub spec fn Disk.differs_only_in_platter(self, before: Disk) -> Bool {
  identical(self, Disk { ..before, platter: @platter })
}

pub fn Disk.can_transfer(self, span: Span) -> Bool {
  @timing.reaches(span.zone) and @clock <= end_of_time
}

// Lets the platter turn until the given time. Every caller has to prove that it isn't late.
pub fn Disk.idle_until(edit self, time: Time) {
  proved require @clock <= time

  claim @clock == time

  @clock = time
}

// Moves the arm and the clock past a span, and returns how long that took.
fn Disk.transfer(edit self, span: Span) -> Int {
  require @can_transfer(span)

  // The simulation keeps to the stated timing.
  claim old @clock <= @clock <= old @clock + @timing.worst_time(old @track, span)
  claim @track == span.last_track() and result == @clock - old @clock

  time = match @pace {
    :typical => @typical_time(span)
    :worst => @timing.worst_time(@track, span)
  }

  @clock += time
  @track = span.last_track()
  time
}

fn Disk.typical_time(self, span: Span) -> Int {
  require @clock <= end_of_time

  first_track = span.first_track()
  seek = if first_track == @track { 0 } else { @timing.seek_time(@track, first_track) }

  // Each track starts one switch later than the last, so a long transfer never waits for a turn.
  per_track = span.zone.sectors_per_track
  angle =
    first_track * @timing.track_switch + span.offset % per_track * @timing.rotation / per_track
  wait = (angle - (@clock + seek)).floor_mod(@timing.rotation)

  switches = span.last_track() - first_track
  seek + wait + @timing.passing_time(span.zone, span.count) + switches * @timing.track_switch
}
