// The simulated disk: its sectors, its arm, and a clock that each transfer moves on.

import ./geometry { Sectors, Span, Timing, sector_size }

// A `typical` disk follows the platter as it turns, and so usually beats its stated timing. A
// `worst` one takes all of the stated time for every transfer.
pub type Pace = typical | worst

const page_size = 1 << 16

pub type Disk {
  pub readonly timing: Timing,
  pub readonly clock: Int,      // In microseconds.
  pub readonly track: Sectors,  // Where the arm is.
  pace: Pace,

  // All the time that it has spent on each job. The rest of the clock's time was idle.
  pub readonly time_reading: Int,
  pub readonly time_writing: Int,

  // Only the pages that were written take memory, so the disk can be far larger than the machine.
  pages: Map<Int, List<u8>>,
}
  claim 0 <= @track < @timing.tracks
  claim @time_reading >= 0 and @time_writing >= 0 and @time_reading + @time_writing <= @clock
  claim every pub method except [idle_until] { @time_idle() == (old self).time_idle() }

pub spec fn Disk.time_idle(self) -> Int { @clock - @time_reading - @time_writing }

pub fn Disk.new(timing: Timing, pace: Pace) -> Disk {
  Disk { timing, clock: 0, track: 0, pace, time_reading: 0, time_writing: 0, pages: Map() }
}

pub fn Disk.read(edit self, span: Span, edit bytes: [u8]) {
  require bytes.size == span.count * sector_size

  claim @time_writing == old @time_writing

  time = @transfer(span)
  @time_reading += time
  for_each_page(span, (number, within, done, size) => {
    if @pages.get(number) is some(page) {
      bytes[done..done + size].copy_from(page[within..within + size])
    } else {
      bytes[done..done + size].fill(0)
    }
  })
}

pub fn Disk.write(edit self, span: Span, bytes: [u8]) {
  require bytes.size == span.count * sector_size

  claim @time_reading == old @time_reading

  time = @transfer(span)
  @time_writing += time
  for_each_page(span, (number, within, done, size) => {
    edit page = @pages.get_or_insert_by(number, () => List.filled(page_size, u8(0)))
    page[within..within + size].copy_from(bytes[done..done + size])
  })
}

// Lets the platter turn until the given time. Every caller has to prove that it isn't late.
pub fn Disk.idle_until(edit self, time: Int) {
  proved require @clock <= time

  @clock = time
}

// Moves the arm and the clock past a span, and returns how long that took.
fn Disk.transfer(edit self, span: Span) -> Int {
  require span.offset + span.count <= span.zone.sectors(), span.last_track() < @timing.tracks

  // The simulation keeps to the stated timing.
  claim old @clock <= @clock <= old @clock + @timing.worst_time(old @track, span)
  claim @track == span.last_track() and result == @clock - old @clock

  time = match @pace {
    :typical => @typical_time(span)
    :worst => @timing.worst_time(@track, span)
  }

  @clock += time
  @track = span.last_track()
  time
}

fn Disk.typical_time(self, span: Span) -> Int {
  first_track = span.first_track()
  seek = if first_track == @track { 0 } else { @timing.seek_time(@track, first_track) }

  // Each track starts one switch later than the last, so a long transfer never waits for a turn.
  per_track = span.zone.sectors_per_track
  angle =
    first_track * @timing.track_switch + span.offset % per_track * @timing.rotation / per_track
  wait = (angle - (@clock + seek)).floor_mod(@timing.rotation)

  switches = span.last_track() - first_track
  seek + wait + @timing.passing_time(span.zone, span.count) + switches * @timing.track_switch
}

// Cuts a span at the edges of pages. `visit` gets a page's number, the piece's place in that page
// and in the span, and its size.
fn for_each_page(span: Span, visit: fn(Int, Int, Int, Int)) {
  start = span.first_sector() * sector_size
  total = span.count * sector_size
  var done = 0
  while done < total {
    within = (start + done) % page_size
    size = min(page_size - within, total - done)
    visit((start + done) / page_size, within, done, size)
    done += size
  }
}
