// A disk's shape, and its stated timing: the longest that a read or a write can take.
//
// Tracks are numbered from the outer edge, and grouped into zones. The platter turns at one speed,
// so a zone with more sectors on each track is faster. Times are in microseconds.

must only panic explicitly

pub const sector_size = 512

// These two limits keep the arithmetic on times within 64 bits. The first is 512 TiB.
pub const max_sectors = 1 << 40
type Delay = Int where 0 <= it <= 1_000_000

pub type Sectors = Int where 0 <= it <= max_sectors
pub type Count = Int where 1 <= it <= max_sectors

pub data ZoneModel { tracks: Int, sectors_per_track: Int }

// A disk's data sheet.
pub data DiskModel {
  zones: List<ZoneModel>,  // From the outer edge inward.
  rotation: Duration,  // One turn of the platter.
  settle: Duration,  // What any seek costs, however short.
  stroke: Duration,  // What crossing all the tracks adds to that. A shorter seek pays its part.
  track_switch: Duration,  // Moving on to the next track in the middle of a transfer.
}

// It describes a disk whose outer tracks are the fastest, and that's within the limits above.
pub spec fn DiskModel.is_sound(self) -> Bool {
  @zones.size > 0
    and (every i, zone in @zones {
      zone.tracks >= 1
        and zone.sectors_per_track >= 1
        and (i == 0 or zone.sectors_per_track <= @zones[i - 1].sectors_per_track)
        and sectors_in(@zones[..i]) + zone.tracks * zone.sectors_per_track <= max_sectors
    })
    and 0s < @rotation <= 1s
    and 0s <= @settle <= 1s
    and 0s <= @stroke <= 1s
    and 0s <= @track_switch <= 1s
}

spec fn tracks_in(zones: [ZoneModel]) -> Int { zones.sum(zone => zone.tracks) }

spec fn sectors_in(zones: [ZoneModel]) -> Int {
  zones.sum(zone => zone.tracks * zone.sectors_per_track)
}

pub type BadModel = no_zones | empty_zone(Size) | faster_inside(Size) | too_large | bad_timing

pub BadModel is Shown {
  fn text(self) -> Text {
    match self {
      :no_zones => "the disk has no zones"
      :empty_zone(index) => "zone {index} has no sectors"
      :faster_inside(index) => "zone {index} has longer tracks than the zone outside it"
      :too_large => "the disk is larger than 512 TiB"
      :bad_timing => "each of the disk's times must be from 0 to 1s, and its rotation above 0"
    }
  }
}

pub data Zone {
  first_sector: Sectors,
  first_track: Sectors,
  tracks: Count,
  sectors_per_track: Count,
} where first_track <= first_sector and first_sector + tracks * sectors_per_track <= max_sectors

pub fn Zone.sectors(self) -> Count { @tracks * @sectors_per_track }

// The most times that `count` sectors in a row can pass from one track to the next.
fn Zone.most_switches(self, count: Count) -> Sectors { (count - 1).ceil_div(@sectors_per_track) }

// Sectors in a row within one zone, which the disk transfers after a single seek. The offset is
// from the start of the zone.
pub data Span { zone: Zone, offset: Sectors, count: Count } where offset + count <= zone.sectors()

pub fn Span.first_sector(self) -> Sectors { @zone.first_sector + @offset }

// The sector after its last.
pub fn Span.end(self) -> Sectors { @zone.first_sector + @offset + @count }

pub fn Span.first_track(self) -> Sectors { @zone.first_track + @offset / @zone.sectors_per_track }

pub fn Span.last_track(self) -> Sectors {
  @zone.first_track + (@offset + @count - 1) / @zone.sectors_per_track
}

pub spec fn Span.is_apart(self, other: Span) -> Bool {
  @end() <= other.first_sector() or other.end() <= @first_sector()
}

pub spec fn Span.contains(self, part: Span) -> Bool {
  part.zone == @zone and @offset <= part.offset and part.offset + part.count <= @offset + @count
}

pub data Timing {
  tracks: Count,
  rotation: Delay,
  settle: Delay,
  stroke: Delay,
  track_switch: Delay,
} where rotation > 0

// Whether the arm can get to all of a zone's tracks.
pub fn Timing.reaches(self, zone: Zone) -> Bool { zone.first_track + zone.tracks <= @tracks }

// How long the arm takes to travel to a track from the outer edge. A seek travels the difference
// between two of these.
pub fn Timing.depth(self, track: Sectors) -> Int {
  claim if 0 <= track < @tracks { 0 <= result <= @stroke }

  track * @stroke / @tracks
}

pub proof fn depth_grows(timing: Timing, outer: Sectors, inner: Sectors) {
  claim if outer <= inner { timing.depth(outer) <= timing.depth(inner) }
}

pub fn Timing.seek_time(self, from_track: Sectors, to_track: Sectors) -> Int {
  @settle + (@depth(to_track) - @depth(from_track)).abs()
}

// How long `count` sectors take to pass under the head.
pub fn Timing.passing_time(self, zone: Zone, count: Count) -> Int {
  (count * @rotation).ceil_div(zone.sectors_per_track)
}

// The longest that a transfer takes once the arm has arrived. It may just have missed its first
// sector, and then waits for a whole turn.
fn Timing.worst_transfer(self, zone: Zone, count: Count) -> Int {
  @rotation + @passing_time(zone, count) + zone.most_switches(count) * @track_switch
}

// The stated timing: the longest that the disk takes to read or write a span.
pub fn Timing.worst_time(self, from_track: Sectors, span: Span) -> Int {
  @seek_time(from_track, span.first_track()) + @worst_transfer(span.zone, span.count)
}

// Enough time for any one sector, wherever the arm is.
pub spec fn Timing.time_for_a_sector(self) -> Int { @settle + @stroke + 2 * @rotation }

// A round's reads are made from the outer edge inward. So however many there are, the arm crosses
// the disk at most twice: once to get to the first, and once from there to the last.
pub fn Timing.sweep_travel(self) -> Int { 2 * @stroke }

// What one read can add to a sweep across the disk, apart from the sweep's own travel. The last
// term pays for the arm to come back over the read, since the next one may start at the same place.
pub fn Timing.share(self, zone: Zone, count: Count) -> Int {
  claim result > 0

  @settle + @worst_transfer(zone, count) + (zone.most_switches(count) * @stroke).ceil_div(@tracks)
}

// A share covers a read and the way back to its start. That leaves only the travel to get there.
pub proof fn share_covers_read(timing: Timing, from_track: Sectors, span: Span) {
  spec start = timing.depth(span.first_track())
  spec way_there = (start - timing.depth(from_track)).abs()
  spec way_back = timing.depth(span.last_track()) - start

  claim way_back >= 0
  claim timing.worst_time(from_track, span) + way_back
    <= way_there + timing.share(span.zone, span.count)

  spec switches = span.zone.most_switches(span.count)

  // The way back crosses no more tracks than the read did.
  prove 0 <= span.last_track() - span.first_track() <= switches
  quotient_grows_by(
    span.first_track() * timing.stroke,
    span.last_track() * timing.stroke,
    switches * timing.stroke,
    timing.tracks,
  )
}

proof fn quotient_grows_by(low: Int, high: Int, gap: Int, divisor: Int) {
  require low >= 0, 0 <= high <= low + gap, gap >= 0, divisor >= 1

  claim high / divisor - low / divisor <= gap.ceil_div(divisor)
}

pub type Geometry { pub readonly timing: Timing, pub readonly zones: List<Zone> }
  // It has a zone, and each one is on the disk, and ends before the later ones begin.
  claim @zones.size > 0 and every zone in @zones { @timing.reaches(zone) }
  claim are_in_order(@zones)

pub spec fn are_in_order(zones: [Zone]) -> Bool {
  every j, later in zones {
    every i in 0..j {
      zones[i].first_sector + zones[i].sectors() <= later.first_sector
    }
  }
}

// It has the data sheet's times and zones.
pub spec fn Geometry.follows(self, model: DiskModel) -> Bool {
  @timing.rotation == model.rotation.micros()
    and @timing.settle == model.settle.micros()
    and @timing.stroke == model.stroke.micros()
    and @timing.track_switch == model.track_switch.micros()
    and @timing.tracks == tracks_in(model.zones)
    and @zones.size == model.zones.size
    and are_laid_out(@zones, model.zones)
}

// Each has its stated size, and starts where the ones outside it end.
spec fn are_laid_out(zones: [Zone], stated: [ZoneModel]) -> Bool {
  zones.size <= stated.size and every i, zone in zones {
    zone.tracks == stated[i].tracks
      and zone.sectors_per_track == stated[i].sectors_per_track
      and zone.first_track == tracks_in(stated[..i])
      and zone.first_sector == sectors_in(stated[..i])
  }
}

pub fn Geometry.new(model: DiskModel) -> Geometry fails BadModel {
  claim succeeds == model.is_sound()
  claim if succeeds { result.follows(model) }

  var zones = List<Zone>(), sectors: Sectors = 0, tracks: Sectors = 0
  for index, zone in model.zones {
    // The zones so far follow the sheet, and the two totals say where the next one starts.
    invariant zones.size == index and are_laid_out(zones, model.zones)
    invariant sectors == sectors_in(model.zones[..index])
      and tracks == tracks_in(model.zones[..index])

    if zone.tracks < 1 or zone.sectors_per_track < 1 { fail :empty_zone(index) }
    if zone.tracks > (max_sectors - sectors) / zone.sectors_per_track { fail :too_large }
    if zones.last() is some(outer) and zone.sectors_per_track > outer.sectors_per_track {
      fail :faster_inside(index)
    }

    zones.push(Zone {
      first_sector: sectors,
      first_track: tracks,
      tracks: zone.tracks,
      sectors_per_track: zone.sectors_per_track,
    })

    sectors += zone.tracks * zone.sectors_per_track
    tracks += zone.tracks
  }

  if tracks == 0 { fail :no_zones }
  if model.rotation <= 0s { fail :bad_timing }
  timing = Timing {
    tracks,
    rotation: delay(model.rotation),
    settle: delay(model.settle),
    stroke: delay(model.stroke),
    track_switch: delay(model.track_switch),
  }

  Geometry { timing, zones }
}

fn delay(time: Duration) -> Delay fails BadModel { Delay.of(time.micros()) else fail :bad_timing }
