// The upload reserve, on the desktop disk with its default rounds of 500ms.

import playback { Busy, Pace, Playback, RoundReport, Volume }
import ./helpers { pass_round, refusal, stocked_volume, store }

// A loop of the film adds 14,727us to the promise, and the arm's travel is 28,000us.
fn start_loops(edit volume: Volume, count: Size) -> List<Playback> {
  List.filled_by(count, _ => volume.play("film", is_looping: true))
}

fn expect_busy(edit volume: Volume, needed: Duration) {
  expect volume.play("film", is_looping: true) fails :busy(Busy { needed, round: 500ms })
}

test "the reserve starts at zero, and isn't part of the promise" {
  var volume = Volume.new(playback.desktop_disk())
  expect volume.upload_reserve() == 0s
  volume.set_upload_reserve(100ms)
  expect volume.upload_reserve() == 100ms and volume.promised() == 0s
}

test "a reserve below zero or longer than the round is refused" {
  var volume = stocked_volume(100ms)
  bad = each(-1us, 500_001us, Duration.from_ms(Int.min_value()), Duration.from_ms(Int.max_value()))
  expect volume.set_upload_reserve(bad) fails :bad_reserve
  expect volume.upload_reserve() == 100ms
}

test "a gallery is turned away to keep the reserve, though no upload is waiting" {
  var volume = stocked_volume(100ms)
  _ = start_loops(edit volume, 25)
  expect volume.promised() == 396_175us
  expect_busy(edit volume, 510_902us)
}

test "an exact fit is admitted" {
  var exact = stocked_volume(103_825us), over = stocked_volume(103_826us)
  _ = start_loops(edit exact, 25)
  expect_busy(edit exact, 514_727us)
  _ = start_loops(edit over, 24)
  expect_busy(edit over, 500_001us)
}

test "a change of the reserve counts for the very next request" {
  var volume = stocked_volume(0s)
  _ = start_loops(edit volume, 10)
  for _ in 0..3 { _ = pass_round(edit volume) }

  volume.set_upload_reserve(300ms)
  _ = start_loops(edit volume, 1)
  expect_busy(edit volume, 504_724us)

  volume.set_upload_reserve(0s)
  _ = start_loops(edit volume, 21)
  expect_busy(edit volume, 513_991us)
}

test "a film and its track are refused together if the reserve leaves room for just one" {
  var volume = stocked_volume(450ms)
  expect volume.play("film", ["signing"]) fails :busy(Busy { needed: 505_656us, round: 500ms })
  expect volume.promised() == 0s
  _ = volume.play("film")
  expect volume.promised() == 42_727us
}

test "with the whole round reserved, a request's other faults are still reported first" {
  var volume = stocked_volume(500ms)
  _ = volume.create("audio", 1000, 1000)
  expect_busy(edit volume, 542_727us)
  expect volume.play("film", position: 2s) fails :bad_position
  expect volume.play("film", ["captions"], position: each(0s, 2s)) fails :not_found("captions")
  expect volume.play("film", ["audio"], position: each(0s, 2s)) fails :still_uploading("audio")
}

test "the reserve has no effect on which files can be created, or where they go" {
  var reserved = stocked_volume(500ms), plain = stocked_volume(0s)
  _ = reserved.create("feature", 1_000_000_000, 120_000_000)
  _ = plain.create("feature", 1_000_000_000, 120_000_000)
  expect reserved.info("feature") is some(info) and plain.info("feature") == info
}

test "an idle disk refuses a film on slow tracks, until it's stored again on fast ones" {
  var volume = Volume.new(playback.desktop_disk())
  film = List.filled(70_000_000, u8(1))
  _ = volume.create("archive", 240_000_000_000, 1_000_000)
  store(edit volume, "film", film, 70_000_000)
  volume.remove("archive")
  volume.set_upload_reserve(100ms)
  expect volume.info("film")?.runs.map(run => run.zone) == [5]
  expect volume.info("film")?.share == 409_363us and volume.promised() == 0s
  expect refusal(() => { _ = volume.play("film") })
    == "the disk could need 537.363ms for a round of 500ms"

  volume.remove("film")
  store(edit volume, "film", film, 70_000_000)
  expect volume.info("film")?.runs.map(run => run.zone) == [0]
  expect volume.play("film") succeeds
  expect volume.promised() == 304_687us
}

// How a round of an upload went, and how many blocks were handed over in it.
data Round { report: RoundReport, blocks: Int }

// Creates a file of 50 MB. Until it's ready, or for 20 rounds, offers it all of its remaining bytes
// and runs a round.
fn upload_premiere(edit volume: Volume) -> List<Round> {
  bytes = List.filled(50_000_000, u8(2))
  upload = volume.create("premiere", bytes.size, 1_000_000)
  var rounds = List<Round>(), sent = 0
  while rounds.size < 20 and not volume.is_ready("premiere") {
    sent += volume.write(upload, bytes[sent..])
    var blocks = 0
    report = volume.run_round((_, _) => { blocks += 1 })
    rounds.push(Round { report, blocks })
  }

  rounds
}

test "an upload finishes while the galleries loop" {
  var volume = stocked_volume(100ms, :worst)
  _ = start_loops(edit volume, 25)
  expect_busy(edit volume, 510_902us)
  _ = pass_round(edit volume)

  rounds = upload_premiere(edit volume)
  expect volume.is_ready("premiere") and rounds.size == 5
  for round in rounds {
    expect round.blocks == 25 and round.report.promised == 396_175us
    expect round.report.uploading <= 103_825us
  }
}

test "uploads still have the unpromised time beyond the reserve" {
  var reserved = stocked_volume(50ms, :worst), plain = stocked_volume(0s, :worst)
  rounds = upload_premiere(edit reserved)
  expect reserved.is_ready("premiere") and rounds.size == 3
  expect rounds.all(round => round.report.uploading > 100ms)
  expect rounds == upload_premiere(edit plain)
}

test "a reserve that's raised on a booked disk takes nothing from the galleries" {
  var volume = stocked_volume(0s, each(Pace.all))
  loops = start_loops(edit volume, 32)
  _ = pass_round(edit volume)
  volume.set_upload_reserve(100ms)
  expect volume.upload_reserve() == 100ms and volume.promised() == 499_264us
  for round in upload_premiere(edit volume) {
    expect round.blocks == 32 and round.report.uploading == 0s
  }

  // They keep their controls too.
  volume.pause(loops[0])
  volume.resume(loops[0])
  volume.jump(loops[0], 1s)
  volume.set_looping(loops[0], true)

  // The time that they give up goes to the upload, and not to another gallery.
  for show in loops[25..] {
    expect volume.stop(show)
    expect_busy(edit volume, volume.promised() + 14_727us + 100ms)
  }

  expect 90ms < pass_round(edit volume).uploading <= 103_825us
}

// The signing's reads leave the arm at the inner edge, and the upload goes at the outer one.
test "a reserve of a seek and two turns keeps an upload moving from across the disk" {
  var volume = stocked_volume(32_666us, each(Pace.all))
  _ = start_loops(edit volume, 7)
  for _ in 0..26 { _ = volume.play("signing", is_looping: true) }
  expect volume.promised() + volume.upload_reserve() == 499_909us
  expect upload_premiere(edit volume).all(round => round.report.uploading > 0s)
}

test "a reserve that's too short for a write leaves an upload waiting" {
  var volume = stocked_volume(736us)
  _ = start_loops(edit volume, 32)
  expect upload_premiere(edit volume).all(round => round.report.uploading == 0s)
}
