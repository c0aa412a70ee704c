import random
import ./src/platter { page_size }
import ./src/samples { contents, small_disk }
import ./tests/helpers { pass_round, play_through, small_volume, store }

test "impossible settings are refused" {
  expect Volume.new(DiskModel { ..small_disk(), zones: [] }) fails :bad_disk(:no_zones)
  expect Volume.new(small_disk(), Settings { round: each(-1s, 999us, 61m) }) fails :bad_round
  expect Volume.new(small_disk(), Settings { round: 18_219us }) fails :round_too_short
  expect Volume.new(small_disk(), Settings { round: 18_220us }) succeeds
  expect Volume.new(small_disk(), Settings { upload_buffer: 0 }) fails :bad_upload_buffer
}

test "the disk goes at the pace that the settings give" {
  // A write of sector 0 takes 100us. At worst, it first settles and waits for a whole turn.
  (pace, time) = each((Pace.typical, 100us), (Pace.worst, 12_100us))
  var volume = small_volume(pace)
  film = volume.create("film", 1, 100_000)
  _ = volume.write(film, "a")
  expect pass_round(edit volume).uploading == time
}

test "demanding files go outside and the others inside, whichever comes first" {
  var volume = small_volume()
  _ = volume.create("audio", 10_240, 5120)
  _ = volume.create("film", 1_024_000, 1_024_000)
  expect volume.names() == ["audio", "film"]
  expect volume.info("audio")?.runs == [Extent { zone: 2, first_sector: 5980, sectors: 20 }]
  expect volume.info("film") == FileInfo {
    size: 1_024_000,
    rate: 1_024_000,
    is_ready: false,
    runs: [Extent { zone: 0, first_sector: 0, sectors: 2000 }],
    share: 34_060us,
    buffer_size: 204_800,
  }
}

test "the demanding rate itself counts as demanding" {
  var volume = small_volume()
  _ = volume.create("under", 1, 99_999)
  _ = volume.create("at", 1, 100_000)
  expect volume.info("under")?.runs[0].zone == 2 and volume.info("at")?.runs[0].zone == 0
}

test "a file that can't be stored takes no room" {
  var volume = small_volume()
  _ = volume.create("audio", 512, 5120)
  expect volume.create("audio", 512, 5120) fails :name_taken
  expect volume.create("film", each(0, -1), 5120) fails :bad_size
  expect volume.create("film", 512, each(0, -1)) fails :bad_rate
  expect volume.create("film", 1_000_000, each(4_000_000, Int.max_value())) fails :too_fast
  expect volume.create("film", each(6000 * 512, 1 << 49, Int.max_value()), 5120) fails :no_space
  expect volume.names() == ["audio"] and volume.free_bytes() == 5999 * 512
  expect volume.create("film", 5999 * 512, 5120) succeeds
}

test "a file is ready once a round has written its last byte" {
  var volume = small_volume()
  audio = volume.create("audio", 3, 5120)
  expect volume.write(audio, "ab") == 2
  _ = pass_round(edit volume)
  expect volume.write(audio, "cd") fails :too_many_bytes
  expect volume.write(audio, "c") == 1 and not volume.is_ready("audio")
  _ = pass_round(edit volume)
  expect volume.is_ready("audio") and volume.write(audio, "") == 0
  expect volume.write(audio, "d") fails :too_many_bytes
  volume.remove("audio")
  expect volume.write(audio, "d") fails :canceled
}

test "removing a file or an unfinished upload frees its room" {
  var volume = small_volume()
  store(edit volume, "film", contents(50_000, 0), 200_000)
  audio = volume.create("audio", 1000, 5120)
  _ = volume.write(audio, contents(1000, 0))
  volume.remove("film")
  volume.remove("audio")
  expect pass_round(edit volume).uploading == 0s
  expect volume.names().is_empty() and volume.free_bytes() == 6000 * 512
  expect volume.remove("film") fails :not_found
}

test "removing a file leaves the files on either side as they were" {
  var volume = Volume.new(desktop_disk())
  files = [contents(1000, 0), contents(10_000_000, 1), contents(1000, 2)]
  for i, bytes in files {
    store(edit volume, "file {i}", bytes, 1_000_000, in_rounds: 1)
  }

  volume.remove("file 1")
  expect play_through(edit volume, "file 0").tracks[0] == files[0]
  expect play_through(edit volume, "file 2").tracks[0] == files[2]
}

// Removing the tone leaves only zeros in the page that the two share, which frees it.
test "a file of zeros plays on while its neighbor is removed and replaced" {
  var volume = Volume.new(desktop_disk())
  silence = List.filled(1000, u8(0))
  store(edit volume, "silence", silence, 1_000_000)
  store(edit volume, "tone", List.filled(1000, u8(7)), 1_000_000)
  gallery = volume.play("silence", is_looping: true)
  _ = pass_round(edit volume)
  volume.remove("tone")
  expect_laps(edit volume, gallery, silence)

  chime = List.filled(1000, u8(9))
  store(edit volume, "chime", chime, 1_000_000)
  expect volume.info("chime")?.runs[0].first_sector == 2
  show = volume.play("chime", is_looping: true)
  expect_laps(edit volume, gallery, silence)
  expect_laps(edit volume, show, chime)
}

// Each of the next three rounds hands the loop all of its file, as its last block.
fn expect_laps(edit volume: Volume, show: Playback, whole: [u8]) {
  for _ in 0..3 {
    var blocks = List<(List<u8>, Bool)>()
    _ = volume.run_round((cue, bytes) => {
      if cue.playback == show { blocks.push((copy bytes, cue.is_last)) }
    })

    expect blocks == [(copy whole, true)]
  }
}

fn Volume.has_a_file_in(self, page: Int) -> Bool {
  @files.any((_, file) => file.layout.runs.any(run => {
    run.span.first_sector() * 512 < (page + 1) * page_size
      and page * page_size < run.span.end() * 512
  }))
}

test "the disk only takes memory where there's a file" (seed: u64) {
  var rng = random.new(seed), volume = small_volume()
  for step in 0..60 {
    name = "file {rng.below(8)}"
    if volume.names().has(name) {
      volume.remove(name)
    } else {
      // Files share pages and cross zones, and some are canceled partway.
      size = 1 + rng.below(1 << rng.below(20))
      upload = volume.create(name, size, 1 + rng.below(200_000)) catch :no_space { continue }
      _ = volume.write(upload, contents(min(size, rng.below(2 * size)), step))
      for _ in 0..rng.below(3) { _ = pass_round(edit volume) }
    }

    expect volume.scheduler.disk.platter.pages.all((page, _) => volume.has_a_file_in(page))
  }
}

test "a film and its tracks play back what was uploaded" {
  var volume = small_volume(each(Pace.all))
  files = [contents(300_001, 0), contents(50_000, 1), contents(2999, 2)]
  store(edit volume, "film", files[0], 300_000)
  store(edit volume, "signing", files[1], 50_001)
  store(edit volume, "audio", files[2], 3333)

  played = play_through(edit volume, "film", ["signing", "audio"])
  expect played.tracks == files and played.rounds == 1 + 11
  expect volume.promised() == 0s and not volume.stop(played.show)
}

test "a film doesn't start without one of its tracks" {
  var volume = small_volume()
  store(edit volume, "film", contents(200_000, 0), 1_024_000)
  _ = volume.create("audio", 1000, 5120)
  expect volume.play("film", ["film", "signing"]) fails :not_found("signing")
  expect volume.play("film", ["audio"]) fails :still_uploading("audio")
  expect volume.play("film", ["film", "film"]) fails :busy(Busy { needed: 108_300us, round: 100ms })
  expect volume.promised() == 0s
}

test "a file can't be removed from under its stream" {
  var volume = small_volume()
  store(edit volume, "film", contents(5000, 0), 5120)
  store(edit volume, "audio", contents(5000, 1), 5120)
  show = volume.play("film")
  expect volume.remove("film") fails :in_use
  expect volume.remove("audio") succeeds
  expect volume.stop(show)
  expect volume.remove("film") succeeds
}

test "a short track can't be removed until its whole playback ends" {
  var volume = small_volume()
  store(edit volume, "film", contents(3 * 512, 0), 5120)
  store(edit volume, "audio", contents(512, 1), 5120)
  _ = volume.play("film", ["audio"])
  for _ in 0..1 + 3 {
    expect volume.remove("audio") fails :in_use
    _ = pass_round(edit volume)
  }

  expect volume.remove("audio") succeeds
}

test "a volume takes another's upload or playback for its own of that number" {
  var a = Volume.new(desktop_disk()), b = Volume.new(desktop_disk())
  x = a.create("x", 4, 1000)
  y = a.create("y", 4, 1000)
  for name in ["x", "z", "y"] { _ = b.create(name, 4, 1000) }
  expect b.write(y, "AAAA") fails :canceled
  expect b.write(x, "AAAA") == 4
  _ = pass_round(edit a)
  _ = pass_round(edit b)
  expect b.is_ready("x") and not a.is_ready("x")

  expect a.write(x, "AAAA") == 4
  _ = pass_round(edit a)
  on_a = a.play("x")
  on_b = b.play("x")
  expect b.stop(on_a)
  expect not b.is_playing(on_b) and a.is_playing(on_a)
}

test "the largest disk can be one file" {
  model = DiskModel {
    ..small_disk(),
    zones: [ZoneModel { tracks: 1 << 30, sectors_per_track: 1024 }],
  }

  var volume = Volume.new(model, Settings { round: 1s, upload_buffer: 4096 })
  archive = volume.create("archive", 1 << 49, 1 << 20)
  expect volume.free_bytes() == 0 and volume.write(archive, contents(5000, 0)) == 4096
  expect pass_round(edit volume).uploading > 0s
  volume.remove("archive")

  // A slow file goes at the far end.
  store(edit volume, "audio", contents(700, 0), 1000)
  played = play_through(edit volume, "audio")
  expect played.tracks[0] == contents(700, 0) and played.rounds == 1 + 1
  expect volume.info("audio")?.runs[0].first_sector == (1 << 40) - 2
}

type Few = Int where 1 <= it <= 50
type Micros = Int where 0 <= it <= 1_000_000
type Positive = Int where 1 <= it <= 1_000_000

// Such a round can be too short for the claim that uploads get the rest to say anything.
test "a file is stored and played in the shortest round that its disk allows" (
  tracks: Few,
  sectors_per_track: Few,
  rotation: Positive,
  settle: Micros,
  stroke: Micros,
  track_switch: Micros,
  upload_buffer: Positive,
  is_demanding: Bool,
  pace: Pace,
) {
  model = DiskModel {
    zones: List.filled(4, ZoneModel { tracks, sectors_per_track }),
    rotation: rotation * 1us,
    settle: settle * 1us,
    stroke: stroke * 1us,
    track_switch: track_switch * 1us,
  }

  round = max(1000, 2 * stroke + settle + rotation + rotation.ceil_div(sectors_per_track))
  rate = 512_000_000 / round  // Up to a sector a round.
  demanding_rate = if is_demanding { rate } else { rate + 1 }
  var volume =
    Volume.new(model, Settings { round: round * 1us, demanding_rate, upload_buffer, pace })

  // It has three blocks, and each round writes at least one.
  bytes = contents(1400, 0)
  audio = volume.create("audio", bytes.size, rate)
  var sent = 0
  for _ in 0..3 {
    sent += volume.write(audio, bytes[sent..])
    _ = pass_round(edit volume)
  }

  played = play_through(edit volume, "audio")
  expect played.tracks[0] == bytes and played.rounds == 1 + 3
}
