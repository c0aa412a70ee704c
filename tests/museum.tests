// Runs random days at a museum, on random disks, through the public calls alone. A plain model
// that's written from the spec and the data sheet judges every answer.

import playback {
  Busy, Cue, DiskModel, FileInfo, Pace, Playback, PlaybackStatus, Settings, UploadId, Volume,
  ZoneModel,
}
import random { Rng }

const demanding_rate = 40_000

// `sectors` are the ones that it has on the disk, in ascending order.
data Title {
  upload: UploadId,
  bytes: List<u8>,
  rate: Int,
  sectors: List<Int>,
  sent: Int = 0,
  is_ready: Bool = false,
}

// A film and its tracks. Its position and its length are in microseconds.
data Show {
  playback: Playback,
  names: List<Text>,
  length: Int,
  position: Int = 0,
  owes_buffering: Bool = true,
  is_paused: Bool = false,
  is_looping: Bool = false,
}

type Museum {
  sheet: DiskModel,
  round: Int,        // In microseconds.
  reserve: Int = 0,  // In microseconds.
  volume: Volume,
  used: List<Bool>,  // For each sector.
  titles: Map<Text, Title> = Map(),
  canceled: List<UploadId> = [],
  shows: List<Show> = [],
  ended: List<Playback> = [],
  had_time_to_spare: Bool = true,  // In the last round.

  // How often each of these has come up.
  finished: Int = 0,
  laps: Int = 0,
  refused: Int = 0,
  refused_for_uploads: Int = 0,
  raised_past_the_promise: Int = 0,
  too_fast: Int = 0,
  no_space: Int = 0,
  scattered: Int = 0,
}

fn Museum.new(edit rng: Rng, pace: Pace) -> Museum {
  var sectors_per_track = 60
  zones = List.filled_by(1 + rng.below(4), _ => {
    sectors_per_track -= rng.below(15)
    ZoneModel { tracks: 1 + rng.below(8), sectors_per_track }
  })

  sheet = DiskModel {
    zones,
    rotation: (1 + rng.below(6000)) * 1us,
    settle: rng.below(3000) * 1us,
    stroke: rng.below(12_000) * 1us,
    track_switch: rng.below(2000) * 1us,
  }

  round = 45_000 + rng.below(60_000)
  settings = Settings {
    round: round * 1us,
    demanding_rate,
    upload_buffer: 1 + rng.below(40_000),
    pace,
  }

  used = List.filled(sheet.zones.sum(zone => zone.tracks * zone.sectors_per_track), false)
  Museum { sheet, round, volume: Volume.new(sheet, settings), used }
}

fn Museum.info(self, name: Str) -> FileInfo { @volume.info(name) else panic("{name} is missing") }

// The sectors in a round of a file.
fn Museum.block_sectors(self, size: Int, rate: Int) -> Int {
  min(size * 1_000_000, rate * @round).ceil_div(512_000_000)
}

// A file lasts until its last byte has been handed over. One that's slower than a byte a round
// lasts until that byte has been played.
fn Museum.rounds(self, size: Int, rate: Int) -> Int {
  if rate * @round < 1_000_000 { return (size * 1_000_000).ceil_div(rate * @round) }
  var rounds = 1
  while (rounds * @round * rate).ceil_div(1_000_000) < size { rounds += 1 }
  rounds
}

// What reading some sectors of a zone can add to a round, from the data sheet.
fn Museum.read_time(self, zone: Int, sectors: Int) -> Int {
  per_track = @sheet.zones[zone].sectors_per_track
  switches = (per_track - 1 + sectors - 1) / per_track  // It starts on a track's last sector.
  (@sheet.settle + @sheet.rotation + @sheet.track_switch * switches).micros()
    + (sectors * @sheet.rotation.micros()).ceil_div(per_track)
    + (switches * @sheet.stroke.micros()).ceil_div(@sheet.zones.sum(each => each.tracks))
}

// The worst case for a round that reads these files.
fn Museum.worst_case(self, names: [Text]) -> Int {
  if names.is_empty() { return 0 }
  var total = 2 * @sheet.stroke.micros()
  for name in names {
    info = @info(name)
    slowest_zone = info.runs.map(run => run.zone).max() else panic("a file has a run")
    total += @read_time(slowest_zone, @block_sectors(info.size, info.rate))
  }

  total
}

fn Museum.can_feed(self, zone: Int, block_sectors: Int) -> Bool {
  2 * @sheet.stroke.micros() + @read_time(zone, block_sectors) <= @round
}

// The zone of each sector.
fn Museum.zone_map(self) -> List<Int> {
  var zones = List<Int>()
  for index, zone in @sheet.zones { zones.grow_by(zone.tracks * zone.sectors_per_track, index) }
  zones
}

// The sectors that a file should get. It tries every place for a block, from the file's edge on.
fn Museum.find_room(self, size: Int, rate: Int) -> List<Int>? {
  length = @block_sectors(size, rate)
  wanted = length * @rounds(size, rate)
  zones = @zone_map()
  var starts = List.filled_by(max(0, zones.size - length + 1), start => start)
  if rate < demanding_rate { starts.reverse() }

  var trial = copy @used, found = List<Int>()
  for start in starts {
    end = start + length
    if zones[start] != zones[end - 1] or trial[start..end].has(true) { continue }
    if not @can_feed(zones[start], length) { continue }
    trial[start..end].fill(true)
    for sector in start..end { found.push(sector) }
    if found.size == wanted { return found.sorted() }
  }

  none
}

fn Museum.playing(self) -> List<Text> { @shows.flat_map(show => show.names) }

// The longest file's time, in whole rounds.
fn Museum.length(self, names: [Text]) -> Int {
  times = names.map(name => @rounds(@info(name).size, @info(name).rate) * @round)
  times.max() else panic("a show has a film")
}

fn Museum.create(edit self, name: Str, edit rng: Rng) {
  rate = 1 + rng.below([30, 20_000, 200_000, 20_000_000][rng.below(7) / 2])
  size = 1 + rng.below(1 + rate * 6 / 10)
  if @titles.has(name) {
    expect @volume.create(name, size, rate) fails :name_taken
  } else if not @can_feed(0, @block_sectors(size, rate)) {
    expect @volume.create(name, size, rate) fails :too_fast
    @too_fast += 1
  } else if @find_room(size, rate) is some(sectors) {
    upload = @volume.create(name, size, rate)
    @check_place(name, sectors)
    for sector in sectors { @used[sector] = true }
    seed = rng.below(251)
    bytes = List.filled_by(size, at => u8((at + at / 251 + seed) % 251))
    @titles[name] = Title { upload, bytes, rate, sectors }
  } else {
    expect @volume.create(name, size, rate) fails :no_space
    @no_space += 1
  }
}

fn Museum.check_place(edit self, name: Str, sectors: [Int]) {
  info = @info(name)
  zones = @zone_map()
  given = info.runs.flat_map(run => List.filled_by(run.sectors, at => run.first_sector + at))
  expect given.sorted() == sectors
  expect info.runs.all(
    run => zones[run.first_sector..][..run.sectors].all(zone => zone == run.zone)
  )
  if info.runs.size > 1 { @scattered += 1 }

  // Each run is a whole number of rounds, and the buffer is two.
  length = @block_sectors(info.size, info.rate)
  expect info.runs.all(run => run.sectors % length == 0)
  expect info.buffer_size == 2 * 512 * length
  expect info.share.micros() == @worst_case([name]) - 2 * @sheet.stroke.micros()
}

fn Museum.remove(edit self, name: Str) {
  if not @titles.has(name) {
    expect @volume.remove(name) fails :not_found
  } else if @playing().has(name) {
    expect @volume.remove(name) fails :in_use
  } else {
    @volume.remove(name)
    title = @titles.swap_remove(name) else panic("it's a key")
    for sector in title.sectors { @used[sector] = false }
    @canceled.push(title.upload)
  }
}

fn Museum.play(edit self, edit rng: Rng) {
  ready = @titles.keys().filter(name => @volume.is_ready(name))
  if ready.is_empty() { return }
  names = List.filled_by(1 + rng.below(6), _ => ready[rng.below(ready.size)])
  tracks = names[1..].map(name => name[..])
  length = @length(names)
  position = if rng.below(2) == 0 { 0 } else { @draw_position(length, edit rng) }
  if not 0 <= position < length {
    expect @volume.play(names[0], tracks, position * 1us) fails :bad_position
    return
  }

  needed = @worst_case(@playing() + names) + @reserve
  if needed > @round {
    busy = Busy { needed: needed * 1us, round: @round * 1us }
    expect @volume.play(names[0], tracks, position * 1us) fails :busy(busy)
    @refused += 1
    if needed - @reserve <= @round { @refused_for_uploads += 1 }
    return
  }

  is_looping = rng.below(3) == 0
  show = @volume.play(names[0], tracks, position * 1us, is_looping)
  @shows.push(Show {
    playback: show,
    names,
    length,
    position: position - position % @round,
    is_looping,
  })
}

// It's often within a microsecond of a round's edge, and sometimes out of range.
fn Museum.draw_position(self, length: Int, edit rng: Rng) -> Int {
  if rng.below(2) == 0 { return rng.below(length) }
  rng.below(length / @round + 1) * @round + rng.below(3) - 1
}

// Asks for a film that's ready, with a track that isn't.
fn Museum.play_too_soon(edit self, track: Str) {
  film = @titles.keys().first_where(name => @volume.is_ready(name)) else return
  if not @titles.has(track) {
    expect @volume.play(film, [film, track]) fails :not_found(track)
  } else if not @volume.is_ready(track) {
    expect @volume.play(film, [film, track]) fails :still_uploading(track)
  }
}

fn Museum.stop(edit self, edit rng: Rng) {
  if @shows.is_empty() { return }
  show = @shows.remove(rng.below(@shows.size))
  expect @volume.stop(show.playback)
  @ended.push(show.playback)
}

// A visitor presses a button.
fn Museum.control(edit self, edit rng: Rng) {
  if @shows.is_empty() { return }
  at = rng.below(@shows.size)
  position = @draw_position(@shows[at].length, edit rng)
  edit show = @shows[at]
  match rng.below(6) {
    0 => {
      @volume.pause(show.playback)
      show.is_paused = true
    }
    1 | 2 => {
      @volume.resume(show.playback)
      show.is_paused = false
    }
    3 => {
      show.is_looping = rng.below(2) == 0
      @volume.set_looping(show.playback, show.is_looping)
    }
    else => if 0 <= position < show.length {
      @volume.jump(show.playback, position * 1us)
      show.position = position - position % @round
      show.owes_buffering = true
    } else {
      expect @volume.jump(show.playback, position * 1us) fails :bad_position
    }
  }
}

fn Museum.control_too_late(edit self, edit rng: Rng) {
  show = rng.choice(@ended) else return
  expect @volume.status(show) is none and not @volume.is_playing(show)
  expect @volume.pause(show) fails :ended
  expect @volume.resume(show) fails :ended
  expect @volume.set_looping(show, true) fails :ended
  expect @volume.jump(show, rng.below(2) * -1us) fails :ended
}

// The staff ask for a reserve. It's often within a microsecond of a limit, or of leaving just
// enough for one more file to play.
fn Museum.set_reserve(edit self, edit rng: Rng) {
  names = @titles.keys()
  one_more = if rng.choice(names) is some(name) { @playing() + [copy name] } else { @playing() }
  near = [0, @round, @round - @worst_case(one_more), rng.below(@round), rng.below(@round / 3)]
  reserve = near[rng.below(5)] + rng.below(3) - 1
  if not 0 <= reserve <= @round {
    expect @volume.set_upload_reserve(reserve * 1us) fails :bad_reserve
    return
  }

  @volume.set_upload_reserve(reserve * 1us)
  @reserve = reserve
  if @worst_case(@playing()) + reserve > @round { @raised_past_the_promise += 1 }
}

// Offers each upload up to `most` more bytes. The senders of removed files never give up.
fn Museum.offer_bytes(edit self, most: Int) {
  for upload in @canceled {
    expect @volume.write(upload, "late".bytes[..most % 5]) fails :canceled
  }

  for name in @titles.keys() {
    edit title = @titles.get(name) else panic("it's a key")
    offered = title.bytes[title.sent..].first_items(most)
    taken = @volume.write(title.upload, offered)
    expect taken <= offered.size

    // The last round emptied its buffer. Only a file's empty blocks could have filled it since.
    if @had_time_to_spare and not offered.is_empty() and title.rate * @round >= 1_000_000 {
      expect taken > 0
    }

    title.sent += taken
  }
}

fn Museum.run_round(edit self, offer: Int) {
  @offer_bytes(offer)
  promised = @worst_case(@playing())
  var cues = List<(Cue, List<u8>)>()
  report = @volume.run_round((cue, bytes) => cues.push((cue, copy bytes)))
  expect report.promised.micros() == promised and report.reading <= report.promised
  expect report.uploading.micros() <= @round - promised
  @check_uploads(@round - promised - report.uploading.micros())

  due = @shows.flat_map(show => @blocks_due(show))
  expect cues.size == due.size and due.all(block => cues.has(block))
  @finished += due.count(((cue, _)) => cue.is_last)

  for edit show in @shows {
    if not show.owes_buffering and not show.is_paused { show.position += @round }
    show.owes_buffering = false
    if show.position < show.length { continue }
    if show.is_looping {
      show.position = 0
      @laps += 1
    } else {
      @ended.push(show.playback)
    }
  }

  @shows.retain(show => show.position < show.length)
}

// Each player uses exactly its file's rate. It gets what it plays up to the end of this round, and
// not a byte more.
fn Museum.blocks_due(self, show: Show) -> List<(Cue, List<u8>)> {
  if show.owes_buffering or show.is_paused { return [] }
  var blocks = List<(Cue, List<u8>)>()
  for track, name in show.names {
    title = @titles.get(name) else panic("it's playing")
    size = title.bytes.size
    end = @length([name])
    if show.position >= end { continue }

    offset = (show.position * title.rate).ceil_div(1_000_000)
    played = (show.position + @round) * title.rate
    cue = Cue { playback: show.playback, track, offset, is_last: show.position + @round == end }
    blocks.push((cue, copy title.bytes[offset..min(played.ceil_div(1_000_000), size)]))
  }

  blocks
}

// A round only leaves bytes waiting if it hasn't the time for one more sector.
fn Museum.check_uploads(edit self, unused: Int) {
  innermost = @sheet.zones[@sheet.zones.size - 1]
  one_sector = (@sheet.settle + @sheet.stroke + @sheet.rotation).micros()
    + @sheet.rotation.micros().ceil_div(innermost.sectors_per_track)
  @had_time_to_spare = unused >= one_sector

  for name in @titles.keys() {
    edit title = @titles.get(name) else panic("it's a key")
    if title.sent < title.bytes.size {
      expect not @volume.is_ready(name)
    } else if title.is_ready or @had_time_to_spare {
      expect @volume.is_ready(name)
    }

    title.is_ready = @volume.is_ready(name)
  }
}

fn Museum.check_standing(self) {
  expect @volume.names() == @titles.keys().sorted()
  expect @titles.all((name, title) => @volume.is_ready(name) == title.is_ready)
  expect @volume.free_bytes()
    == 512 * (@used.size - @titles.map((_, each) => each.sectors.size).sum())
  expect @shows.all(show => @volume.is_playing(show.playback))
  expect @volume.promised().micros() == @worst_case(@playing())
  expect @volume.upload_reserve().micros() == @reserve
  for show in @shows {
    expect @volume.status(show.playback) == PlaybackStatus {
      position: show.position * 1us,
      length: show.length * 1us,
      is_paused: show.is_paused,
      is_looping: show.is_looping,
    }
  }

  for name, title in @titles {
    info = @info(name)
    expect (info.size, info.rate, info.is_ready) == (title.bytes.size, title.rate, title.is_ready)
  }
}

// The visitors go home, and the uploads finish. Then each file is played to its end, with no
// reserve.
fn Museum.close(edit self) {
  for edit show in @shows {
    @volume.resume(show.playback)
    show.is_paused = false
    @volume.set_looping(show.playback, false)
    show.is_looping = false
  }

  while not @shows.is_empty() { @run_round(60_000) }

  // A round with no playback writes at least a sector.
  var rounds_left = @used.count(is_used => is_used)
  while not @titles.all((_, title) => title.is_ready) {
    expect rounds_left > 0
    rounds_left -= 1
    @run_round(60_000)
  }

  @volume.set_upload_reserve(0s)
  @reserve = 0
  for name in @titles.keys() {
    show = @volume.play(name)
    @shows.push(Show { playback: show, names: [name], length: @length([name]) })
    while not @shows.is_empty() { @run_round(0) }
    expect not @volume.is_playing(show)
  }
}

fn run_day(seed: u64, pace: Pace, steps: Int, has_reserve: Bool = false) -> Museum {
  var rng = random.new(seed)
  var museum = Museum.new(edit rng, pace)
  for _ in 0..steps {
    if has_reserve and rng.below(8) == 0 {
      museum.set_reserve(edit rng)
      museum.check_standing()
    }

    name = "file {rng.below(8)}"
    match rng.below(17) {
      0..=2 => museum.create(name, edit rng)
      3 | 4 => museum.remove(name)
      5..=8 => museum.play(edit rng)
      9 => museum.stop(edit rng)
      10 => museum.play_too_soon(name)
      else => museum.run_round(rng.below(60_000))
    }

    museum.check_standing()
    while rng.below(3) == 0 {
      if rng.below(8) == 0 { museum.control_too_late(edit rng) } else { museum.control(edit rng) }
      museum.check_standing()
    }
  }

  museum.close()
  museum
}

test "every rule holds through a random day" (seed: u64, pace: Pace) {
  _ = run_day(seed, pace, 150)
}

test "every rule holds through a day on which the staff change the reserve" (
  seed: u64,
  pace: Pace,
) {
  _ = run_day(seed, pace, 150, has_reserve: true)
}

test "such a day turns galleries away for uploads, and has reserves that come too late" {
  museum = run_day(each(1, 2, 3), each(Pace.all), 1500, has_reserve: true)
  expect museum.refused_for_uploads > 20 and museum.raised_past_the_promise > 10
  expect museum.finished > 20
}

test "a long day has plenty of refusals, of laps, and of streams that play to the end" {
  museum = run_day(each(1, 2, 3), each(Pace.all), 1500)
  expect museum.refused > 20 and museum.finished > 20 and museum.laps > 20
}

// Some of the disks are fast enough for every file, so this counts over several.
test "the days have files that are too fast, too large, and in several runs" {
  days = List.filled_by(6, seed => run_day(u64(seed), :typical, 500))
  expect days.sum(day => day.too_fast) > 5 and days.sum(day => day.no_space) > 5
  expect days.sum(day => day.scattered) > 5
}
