// A media file system on one simulated disk, which guarantees each stream its rate.
//
// Time passes in rounds, and only in `run_round`. Every other call takes no time on the disk.
//
// The types come first, and then the calls, under these headings:
// - Setting up: desktop_disk, Volume.new
// - Files: create, write, remove, is_ready, names, info, free_bytes
// - Playbacks: play, pause, resume, jump, set_looping, stop, is_playing, status
// - Rounds: run_round, promised, upload_reserve, set_upload_reserve

pub module

must only panic explicitly
must terminate

import ./src/blocks { Blocks, FileSize, Rate, RoundLength }
import ./src/catalog {
  File, are_apart, are_stored, are_uploading, differ_only_at, finish_uploads, has_ready,
  plays_an_upload, ready_plays_an_upload, stays_ready,
}
import ./src/disk { Disk }
import ./src/geometry { Geometry, sector_size }
import ./src/layout { Layout, can_feed, has_room, most_blocks }
import ./src/playhead { Playhead, block_at, is_block_at }
import ./src/scheduler { Scheduler }
import ./src/serving { are_served, have_moved_on, no_time_has_passed }
import ./src/space { Edge, FreeSpace }
import ./src/stream { hand_over }
import ./src/upload { Upload }
import ./src/upload_queue { has_served_the_first, is_apart_from }

part src/lookups

// A film and its tracks. It means nothing to any volume but the one whose `play` returned it.
pub type Playback = stream.Playback

// Stands for one upload, and never for a later one of the same name. It means nothing to any volume
// but the one whose `create` returned it.
pub type UploadId { name: Text, number: Size }

pub type DiskModel = geometry.DiskModel
pub type ZoneModel = geometry.ZoneModel
pub type BadModel = geometry.BadModel
pub type Pace = disk.Pace
pub type Busy = scheduler.Busy
pub type Cue = stream.Cue
pub type RoundReport = scheduler.RoundReport

pub data Settings {
  // A longer round admits more streams, but they start later and need larger buffers.
  round: Duration = 500ms,

  // Files of this many bytes a second, or more, fill the disk from its fast outer edge. The others
  // fill it from the inner edge.
  demanding_rate: Int = 500_000,

  // The bytes that each upload may have waiting, and so the most that it can write in a round. It's
  // rounded up to a sector, and counts each block's padding. It only takes memory as it fills.
  upload_buffer: Int = 16 << 20,

  pace: Pace = :typical,
}

pub type SetupError = bad_disk(BadModel) | bad_round | round_too_short | bad_upload_buffer

pub SetupError is Shown {
  fn text(self) -> Text {
    match self {
      :bad_disk(problem) => "{problem}"
      :bad_round => "a round must be from 1ms to an hour"
      :round_too_short => "the round is too short for this disk to be sure of reading a sector"
      :bad_upload_buffer => "the upload buffer must hold at least a byte"
    }
  }
}

pub table FileError | message: Str {
  name_taken        | "a file already has that name"
  bad_size          | "a file must have at least one byte"
  bad_rate          | "a file's rate must be at least one byte a second"
  too_fast          | "no part of the disk is fast enough for that rate"
  no_space          | "there's not enough room in runs that are long and fast enough for that rate"
  not_found         | "no file has that name"
  canceled          | "the upload was canceled, since its file was removed"
  too_many_bytes    | "that's more than the file's declared size"
  in_use            | "the file is playing"
}

pub FileError is Shown {
  fn text(self) -> Text { @message }
}

pub type Refusal = not_found(Text) | still_uploading(Text) | bad_position | busy(Busy)

pub Refusal is Shown {
  fn text(self) -> Text {
    match self {
      :not_found(name) => "no file is named {name}"
      :still_uploading(name) => "{name} is still being uploaded"
      :bad_position => ControlError.bad_position.message
      :busy(busy) => "the disk could need {busy.needed} for a round of {busy.round}"
    }
  }
}

pub table ControlError | message: Str {
  ended                | "the playback has ended"
  bad_position         | "that position is outside the playback"
}

pub ControlError is Shown {
  fn text(self) -> Text { @message }
}

pub table ReserveError | message: Str {
  bad_reserve          | "the upload reserve must be from zero to a whole round"
}

pub ReserveError is Shown {
  fn text(self) -> Text { @message }
}

// Sectors in a row that hold part of a file. Zone 0 is the outermost.
pub data Extent { zone: Size, first_sector: Int, sectors: Int }

pub data FileInfo {
  size: Int,
  rate: Int,
  is_ready: Bool,  // Whether all of it is on the disk.
  runs: List<Extent>,
  share: Duration,   // What playing it adds to each round's promise.
  buffer_size: Int,  // The memory that playing it takes.
}

// Both times are whole numbers of rounds.
pub data PlaybackStatus {
  position: Duration,  // Where its next blocks start.
  length: Duration,    // A round for each block of its longest file.
  is_paused: Bool,
  is_looping: Bool,
}

// It's unique, since a copy made by accident would copy everything on the disk.
pub unique type Volume {
  settings: Settings,
  geometry: Geometry,
  space: FreeSpace,
  files: Map<Text, File>,
  files_created: Size,
  uploads: List<Upload>,  // In the order of their turns.
  scheduler: Scheduler,
}
  claim @settings.upload_buffer >= 1 and @scheduler.round == @settings.round.micros()
  claim every pub method {
    @settings == old @settings and identical(@geometry, old @geometry)
  }
  claim @geometry.timing == @scheduler.disk.timing and @space.is_on(@geometry.timing)
  claim every _, file in @files {
    file.layout.suits(@geometry.timing) and file.layout.blocks.round == @scheduler.round
  }

  // No two files overlap, none of their sectors is free, and every other sector is.
  claim are_apart(@files)
  claim every _, file in @files { file.layout.is_taken_in(@space) }
  claim @space.sectors + @files.values().sum(file => file.layout.sectors)
    == @geometry.zones.sum(zone => zone.sectors())

  // A ready file holds just what it was given. Each of the others has one upload.
  claim are_stored(@files, @scheduler.disk.platter)
  claim are_uploading(@uploads, @files)
  claim every upload in @uploads { upload.is_saved_on(@scheduler.disk.platter) }

  // An upload that's canceled stays canceled, whatever is created later.
  claim every _, file in @files { file.number < @files_created }
  claim every pub method {
    every id: UploadId {
      if (old self).is_canceled(id) { @is_canceled(id) }
    }
  }

  // Each stream plays a ready file.
  claim every each in @scheduler.streams { has_ready(@files, each.layout) }

  // Only a round uses the disk, and managing files leaves the running streams alone. `remove`
  // erases its file, and has its own claim.
  claim every pub method except [remove, run_round] {
    identical(@scheduler.disk, old @scheduler.disk)
  }
  claim every pub method except [
    remove,
    play,
    pause,
    resume,
    jump,
    set_looping,
    stop,
    set_upload_reserve,
    run_round,
  ] { identical(@scheduler, old @scheduler) }

  // No control books more time, or gives any up for an upload or another playback to take.
  claim every pub method except [play, stop, run_round] {
    @scheduler.promised() == (old @scheduler).promised()
  }

  // Only the staff change the reserve. However many galleries ask, the promise never grows into it.
  claim every pub method except [set_upload_reserve] {
    @scheduler.reserve == old @scheduler.reserve
  }

  claim every pub method {
    @scheduler.promised() <= max((old @scheduler).promised(), @scheduler.round - @scheduler.reserve)
  }

  // A ready file stays just as it is until it's removed.
  claim every pub method except [remove] {
    every title, file in old @files {
      if file.is_ready { identical(@files.get(title), some(file)) }
    }
  }

// ---- Setting up ----

// A 301 GB drive at 7,200 rpm, which sustains about 130 MB/s outside and 70 MB/s inside.
pub fn desktop_disk() -> DiskModel {
  DiskModel {
    zones: List.filled_by(8, zone => ZoneModel {
      tracks: 40_000,
      sectors_per_track: 2400 - 160 * zone,
    }),
    rotation: 8333us,
    settle: 2ms,
    stroke: 14ms,
    track_switch: 1ms,
  }
}

// Makes an empty disk from its data sheet.
pub fn Volume.new(model: DiskModel, settings: Settings = Settings {}) -> Volume fails SetupError {
  claim if succeeds {
    result.settings == settings
      and result.geometry.follows(model)
      and result.files.is_empty()
      and result.scheduler.streams.is_empty()
      and result.upload_reserve() == 0s
  }

  // A round has to have time for the arm's two strokes, and for a sector of the outermost zone.
  spec turn = model.rotation.micros()
  spec overhead = 2 * model.stroke.micros() + model.settle.micros() + turn
  claim succeeds
    == (model.is_sound()
      and settings.upload_buffer >= 1
      and 1ms <= settings.round <= 1h
      and overhead + turn.ceil_div(model.zones[0].sectors_per_track) <= settings.round.micros())

  shape = Geometry.new(model) catch problem { fail :bad_disk(problem) }
  round = RoundLength.of(settings.round.micros()) else fail :bad_round
  timing = shape.timing

  // Release hint (slow/release.sh): one sector needs no track switch.
  prove timing.share(shape.zones[0], 1)
    == timing.settle + timing.rotation + timing.rotation.ceil_div(shape.zones[0].sectors_per_track)

  // Release hint (slow/release.sh): it's the data sheet's outermost zone.
  prove timing.rotation == turn
    and shape.zones[0].sectors_per_track == model.zones[0].sectors_per_track

  if timing.sweep_travel() + timing.share(shape.zones[0], 1) > round { fail :round_too_short }
  if settings.upload_buffer < 1 { fail :bad_upload_buffer }

  Volume {
    settings,
    space: FreeSpace.new(shape.zones),
    geometry: shape,
    files: Map(),
    files_created: 0,
    uploads: [],
    scheduler: Scheduler.new(timing, settings.pace, round),
  }
}

// ---- Files ----

// Sets aside room for a file of `size` bytes that plays at `rate` bytes a second. To send its
// bytes, pass the result to `write`.
pub fn Volume.create(edit self, name: Str, size: Int, rate: Int) -> UploadId fails FileError {
  claim if fails { identical(self, old self) } else { result.name == name and @has_file_of(result) }
  claim differ_only_at(name, old @files, @files)

  // A demanding file gets the outermost room that could feed it, and any other the innermost.
  claim if succeeds {
    not (old @files).has(name)
      and @files.get(name) is some(file)
      and file.given.size == 0
      and file.layout.blocks.size == size
      and file.layout.blocks.rate == rate
      and file.layout.is_nearest(
        if rate >= @settings.demanding_rate { :outer } else { :inner },
        @geometry.timing,
        @space,
      )
  }

  // A new file isn't refused if the disk is fast enough for it, and has the room.
  claim if fails
      and not (old @files).has(name)
      and FileSize.of(size) is some(bytes)
      and Rate.of(rate) is some(speed) {
    wanted = Blocks { size: bytes, rate: speed, round: @scheduler.round }
    if can_feed(@geometry.timing, @geometry.zones[0], wanted.round, wanted.sectors()) {
      fails :no_space and not has_room(old @space, @geometry.timing, wanted)
    } else {
      fails :too_fast
    }
  }

  claim (fails :name_taken) == (old @files).has(name)
  claim if fails :bad_size { size < 1 }
  claim if fails :bad_rate { rate < 1 }

  if @files.has(name) { fail :name_taken }
  if size < 1 { fail :bad_size }
  blocks = Blocks {
    rate: Rate.of(rate) else fail :bad_rate,
    size: FileSize.of(size) else fail :no_space,
    round: @scheduler.round,
  }

  edge: Edge = if rate >= @settings.demanding_rate { :outer } else { :inner }
  placed = Layout.place(
    blocks,
    edge,
    @geometry.timing,
    @geometry.zones[0],
    edit @space,
  ) catch misfit {
    match misfit {
      :too_fast => fail :too_fast
      :no_space => fail :no_space
    }
  }

  number = @files_created
  @files_created = Size.of(number + 1) else panic("the volume has created 2^56 files")
  file = File { number, layout: Frozen.of(placed), is_ready: false, given: proof_only([]) }
  @uploads.push(Upload.new(name, file.layout, @settings.upload_buffer))
  @files[name] = file
  prove every each in @scheduler.streams { has_ready(@files, each.layout) } by {
    stays_ready(old @files, @files, name, each.layout)
  }

  UploadId { name, number }
}

// Adds a file's next bytes, as many as its upload buffer has room for, and returns how many that
// was. Offer the rest again after a round. The file is ready once a round has written the last.
//
// Once the file is removed, every write fails as canceled, even if its name is in use again.
pub fn Volume.write(edit self, id: UploadId, bytes: [u8]) -> Size fails FileError {
  spec name = id.name

  claim never panics
  claim succeeds
    == ((old self).has_file_of(id)
      and (old @files).get(name) is some(was)
      and was.given.size + bytes.size <= was.layout.blocks.size)
  claim if fails {
    if @has_file_of(id) { fails :too_many_bytes } else { fails :canceled }
  }

  claim if fails { identical(self, old self) }
  claim differ_only_at(name, old @files, @files)
  claim if succeeds {
    (old @files).get(name) is some(was)
      and @files.get(name) is some(now)
      and now.number == was.number
      and identical(now.layout, was.layout)
      and result <= bytes.size
      and now.given == was.given + bytes[..result]
  }

  // It only turns bytes away if earlier ones are waiting for a round.
  claim if succeeds and result < bytes.size {
    any each in @uploads { each.name == name and each.is_waiting() }
  }

  edit file = @files.get(id.name) else fail :canceled
  if file.number != id.number { fail :canceled }
  edit upload = @uploads.first_where(each => each.name == id.name) else {
    if bytes.is_empty() { return 0 }
    fail :too_many_bytes
  }

  if bytes.size > upload.missing() { fail :too_many_bytes }
  taken = upload.receive(bytes)
  file.given = proof_only(upload.given)

  // Release hint (slow/release.sh): the files that are playing are still ready.
  prove every each in @scheduler.streams { has_ready(@files, each.layout) } by {
    stays_ready(old @files, @files, name, each.layout)
  }

  taken
}

// Deletes a file, ready or not, cancels its upload and frees its memory.
pub fn Volume.remove(edit self, name: Str) fails FileError {
  claim succeeds
    == ((old @files).get(name) is some(was)
      and not any each in old @scheduler.streams { identical(each.layout, was.layout) })
  claim if fails {
    if @files.has(name) { fails :in_use } else { fails :not_found }
  }

  claim if fails { identical(self, old self) } else { not @files.has(name) }
  claim differ_only_at(name, old @files, @files)
  claim every id: UploadId {
    if succeeds and id.name == name and (old self).has_file_of(id) { @is_canceled(id) }
  }

  // It takes none of the disk's time, doesn't move the arm, and leaves the running streams alone.
  claim @scheduler.differs_only_in_platter(old @scheduler)

  prove if @files.get(name) is some(named) {
    every each in @scheduler.streams {
      identical(each.layout, named.layout) or each.layout.is_apart(named.layout)
    }
  }

  if @files.get(name) is some(found) and @scheduler.is_reading(found.layout) { fail :in_use }
  file = @files.swap_remove(name) else fail :not_found
  prove every each in @scheduler.streams { has_ready(@files, each.layout) } by {
    stays_ready(old @files, @files, name, each.layout)
  }

  written: Size = if @uploads.find_where(upload => upload.name == name) is some(at) {
    @uploads.remove(at).written_sectors
  } else {
    file.layout.sectors
  }

  @scheduler.erase(file.layout, written)
  file.layout.release(edit @space)
}

// Whether all of the file is on the disk, so that it can play.
pub fn Volume.is_ready(self, name: Str) -> Bool { @files.get(name) is some(file) and file.is_ready }

// The names of all the files, in order, including those that are being uploaded.
pub fn Volume.names(self) -> List<Text> { @files.keys().sorted() }

pub fn Volume.info(self, name: Str) -> FileInfo? {
  file = try @files.get(name)
  FileInfo {
    size: file.layout.blocks.size,
    rate: file.layout.blocks.rate,
    is_ready: file.is_ready,
    runs: file.layout.runs.map(run => Extent {
      zone: @geometry.zones.partition_point(zone => zone.first_track < run.span.zone.first_track),
      first_sector: run.span.first_sector(),
      sectors: run.span.count,
    }),
    share: file.layout.share(@geometry.timing) * 1us,
    buffer_size: file.layout.buffer_size(),
  }
}

// A file needs a little more than its size, and can't use a gap that's shorter than its blocks.
pub fn Volume.free_bytes(self) -> Int { @space.sectors * sector_size }

// ---- Playbacks ----

// Starts a film with all of its accessibility tracks, or refuses them all. The next round fills
// their buffers, and the one after that plays from `position`, rounded down to a whole round.
pub fn Volume.play(
  edit self,
  film: Str,
  tracks: [Str] = [],
  position: Duration = 0s,
  is_looping: Bool = false,
) -> Playback fails Refusal {
  claim never panics except [scheduler.playbacks_have_run_out]
  claim if fails { identical(self, old self) }
  claim if succeeds {
    @is_starting(result, 0, film) and every i, name in tracks { @is_starting(result, i + 1, name) }
  }

  // It's as long as its longest file, and starts where it was asked to after a round of buffering.
  claim if succeeds {
    @scheduler.playhead(result) is some(head)
      and @is_length_of(head.length, film, tracks)
      and is_block_at(head.block, position, @scheduler.round)
      and not head.is_buffered
      and not head.is_paused
      and head.is_looping == is_looping
  }

  // The running streams are left alone, and none of them is part of the new playback.
  claim identical(@files, old @files)
  claim if succeeds {
    running = old @scheduler.streams
    @scheduler.streams.size == running.size + 1 + tracks.size
      and identical(@scheduler.streams[..running.size], running)
      and every each in running { each.playback != result }
  }

  // Ready files are refused only for a bad position, or if the worst case and the upload reserve
  // don't fit in a round.
  claim if @is_ready(film) and every name in tracks { @is_ready(name) } {
    booked = @geometry.timing.sweep_travel() + (old @scheduler.streams).sum(each => each.share)
    worst_case = booked + @share_of(film) + tracks.sum(name => @share_of(name))
    if @is_within(position, film, tracks) {
      fails == (worst_case + @upload_reserve().micros() > @scheduler.round)
    } else {
      fails :bad_position
    }
  }

  // A refusal gives a true reason.
  claim if fails :not_found(name) { (name == film or tracks.has(name)) and not @files.has(name) }
  claim if fails :still_uploading(name) {
    (name == film or tracks.has(name)) and @files.has(name) and not @is_ready(name)
  }

  claim if fails :bad_position { not @is_within(position, film, tracks) }
  claim if (fails :bad_position) or (fails :busy(_)) {
    @is_ready(film) and every name in tracks { @is_ready(name) }
  }

  layouts = @layouts_of(film, tracks)
  length = most_blocks(layouts)
  prove @is_length_of(length, film, tracks)
  block = block_at(position, @scheduler.round, length) else fail :bad_position
  @scheduler.admit(layouts, Playhead { length, block, is_looping }) catch busy { fail :busy(busy) }
}

// Holds a film and its tracks where they are, from the next round on. They keep their share of each
// round, and use it for any buffering that they owe.
pub fn Volume.pause(edit self, playback: Playback) fails ControlError {
  claim never panics
  claim if (old @scheduler).playhead(playback) is some(was) {
    succeeds and @has_set_playhead(old self, playback, Playhead { ..was, is_paused: true })
  } else {
    (fails :ended) and identical(self, old self)
  }

  head = @scheduler.playhead(playback) else fail :ended
  @scheduler.set_playhead(playback, Playhead { ..head, is_paused: true })
}

// Carries on in the very next round, unless buffering is still owed.
pub fn Volume.resume(edit self, playback: Playback) fails ControlError {
  claim never panics
  claim if (old @scheduler).playhead(playback) is some(was) {
    succeeds and @has_set_playhead(old self, playback, Playhead { ..was, is_paused: false })
  } else {
    (fails :ended) and identical(self, old self)
  }

  head = @scheduler.playhead(playback) else fail :ended
  @scheduler.set_playhead(playback, Playhead { ..head, is_paused: false })
}

// Moves a film and its tracks to `position`, rounded down to a whole round. The next round fills
// their buffers, even if they were there already. A paused playback stays paused.
pub fn Volume.jump(edit self, playback: Playback, position: Duration) fails ControlError {
  claim never panics
  claim if fails { identical(self, old self) }
  claim (fails :ended) == not (old self).is_playing(playback)
  claim if (old @scheduler).playhead(playback) is some(was) {
    if 0 <= position.micros() < was.length * @scheduler.round {
      wanted = Playhead { ..was, block: position.micros() / @scheduler.round, is_buffered: false }
      succeeds and @has_set_playhead(old self, playback, wanted)
    } else {
      fails :bad_position
    }
  }

  head = @scheduler.playhead(playback) else fail :ended
  block = block_at(position, @scheduler.round, head.length) else fail :bad_position
  @scheduler.set_playhead(playback, Playhead { ..head, block, is_buffered: false })
}

// While it's on, every file starts again in the round after the longest one's last block. A lap is
// a whole number of rounds, so a short last block still takes a round. While it's off, the playback
// ends when it next reaches its end.
pub fn Volume.set_looping(edit self, playback: Playback, is_looping: Bool) fails ControlError {
  claim never panics
  claim if (old @scheduler).playhead(playback) is some(was) {
    succeeds and @has_set_playhead(old self, playback, Playhead { ..was, is_looping })
  } else {
    (fails :ended) and identical(self, old self)
  }

  head = @scheduler.playhead(playback) else fail :ended
  @scheduler.set_playhead(playback, Playhead { ..head, is_looping })
}

// Stops a film and its tracks, and returns whether they were still playing.
pub fn Volume.stop(edit self, playback: Playback) -> Bool {
  claim never panics
  claim result == (old self).is_playing(playback) and identical(@files, old @files)
  claim identical(
    @scheduler.streams,
    (old @scheduler.streams).filter(each => each.playback != playback),
  )

  @scheduler.stop(playback)
}

// Unless it loops, a playback ends by itself with the last block of its longest file. A paused one
// is still playing.
pub fn Volume.is_playing(self, playback: Playback) -> Bool {
  @scheduler.streams.any(each => each.playback == playback)
}

// How a playback stands, or none if it has ended or been stopped.
pub fn Volume.status(self, playback: Playback) -> PlaybackStatus? {
  claim (result is not none) == @is_playing(playback)

  // It's true of the film and of each track. A Duration can't be longer than 2^60 microseconds.
  claim every each in @scheduler.streams {
    if each.playback == playback {
      result is some(told)
        and told.position.micros() == min(each.playhead.block * @scheduler.round, 1 << 60)
        and told.length.micros() == min(each.playhead.length * @scheduler.round, 1 << 60)
        and told.is_paused == each.playhead.is_paused
        and told.is_looping == each.playhead.is_looping
    }
  }

  head = try @scheduler.playhead(playback)
  PlaybackStatus {
    position: @settings.round * head.block,
    length: @settings.round * head.length,
    is_paused: head.is_paused,
    is_looping: head.is_looping,
  }
}

// ---- Rounds ----

// Runs one round, and calls `deliver` with the bytes that each stream plays in it.
pub fn Volume.run_round(edit self, deliver: fn(Cue, [u8])) -> RoundReport {
  spec was = old @scheduler

  // The round ends on time, and its reads keep within the promise.
  claim @scheduler.rounds_done == was.rounds_done + 1
    and @scheduler.disk.clock == was.disk.clock + was.round
  claim result.reading.micros() == @scheduler.disk.time_reading - was.disk.time_reading
  claim result.reading <= result.promised and result.promised.micros() == was.promised()

  // The disk only writes in the time that wasn't promised, and after the reads.
  claim result.uploading.micros() == @scheduler.disk.time_writing - was.disk.time_writing
  claim result.promised.micros() + result.uploading.micros() <= was.round
  claim before Disk.read(_, _, _) { Disk.write never called }

  // A player needs its block as the round begins, so none waits while the disk's time passes.
  claim before hand_over(_, _, _) { no_time_has_passed() }

  // Each stream is handed its block, and all that's handed over was uploaded at that offset.
  claim are_served(was.streams)
  claim every hand_over(cue, bytes, _) returned _ {
    any each in was.streams {
      each.playback == cue.playback
        and each.track == cue.track
        and appears_at(each.contents, bytes, cue.offset)
        and plays_an_upload(each, old @files)
    }
  }

  // A stream goes on until its playback ends, with its next block ready, and no other starts.
  claim have_moved_on(was.streams, @scheduler.streams)

  // No file loses a byte, and one that has them all is ready after a round with time to spare.
  claim every name, _ in @files { (old @files).has(name) }
  claim every name, before in old @files {
    @files.get(name) is some(file)
      and file.number == before.number
      and identical(file.layout, before.layout)
      and file.given == before.given
  }

  claim if result.promised.micros()
        + result.uploading.micros()
        + @geometry.timing.time_for_a_sector()
      <= was.round {
    every _, file in @files { file.is_ready or file.given.size < file.layout.blocks.size }
  }

  // A reserve of a seek and two turns keeps uploads moving, unless earlier playbacks hold its time.
  claim if @geometry.timing.time_for_a_sector() <= was.reserve <= was.round - was.promised() {
    has_served_the_first(old @uploads, @uploads)
  }

  prove every _, file in @files {
    if file.is_ready { is_apart_from(file.layout, @uploads) }
  }

  prove every each in @scheduler.streams { plays_an_upload(each, @files) } by {
    ready_plays_an_upload(each, @files, @scheduler.disk.platter)
  }

  report = @scheduler.run_round(edit @uploads, deliver)
  prove every each in @scheduler.streams { has_ready(@files, each.layout) }
  prove are_stored(@files, @scheduler.disk.platter)
  prove every upload in @uploads {
    upload.is_waiting() or upload.is_complete() or upload.given.size < upload.layout.blocks.size
  }

  finish_uploads(edit @uploads, edit @files)
  report
}

// How much of the next round belongs to playback. Uploads may have the rest.
pub fn Volume.promised(self) -> Duration { @scheduler.promised() * 1us }

// How much of each round `play` keeps for uploads. It starts at zero.
pub fn Volume.upload_reserve(self) -> Duration { @scheduler.reserve * 1us }

// From now on, refuses any playback that would leave uploads less than `reserve` of a round.
//
// A write only starts if it's sure to finish. So to keep uploads moving, reserve at least the
// disk's `settle + stroke + 2 * rotation`, which is 32,666us on the desktop disk.
//
// Playbacks that are already running keep their time. While `promised()` and the reserve add up to
// more than a round, uploads have only what isn't promised, so stop playbacks until the two fit.
pub fn Volume.set_upload_reserve(edit self, reserve: Duration) fails ReserveError {
  claim never panics
  claim succeeds == (0s <= reserve <= @settings.round)
  claim if fails { identical(self, old self) } else { @upload_reserve() == reserve }

  // Nothing else changes.
  claim identical(self, Volume { ..old self, scheduler: @scheduler })
  claim @scheduler.differs_only_in_reserve(old @scheduler)

  if not 0s <= reserve <= @settings.round { fail :bad_reserve }
  @scheduler.set_reserve(reserve.micros())
}
