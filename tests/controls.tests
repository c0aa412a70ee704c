// A playback's controls, on the desktop disk with its default rounds of 500ms.

import playback { Busy, Playback }
import ../src/samples { contents }
import ./helpers { Block, run, stocked_volume, store }

fn film(offset: Int) -> Block {
  Block { track: 0, offset, size: 500_000, is_last: offset == 1_500_000 }
}

fn signing(offset: Int) -> Block {
  Block { track: 1, offset, size: 125_000, is_last: offset == 125_000 }
}

test "a playback starts at its position, rounded down to a round" {
  var volume = stocked_volume()
  show = volume.play("film", ["signing"], position: each(500ms, 700ms, 999_999us))
  expect volume.status(show)?.position == 500ms and volume.status(show)?.length == 2s
  expect run(edit volume, 3) == [[], [film(500_000), signing(125_000)], [film(1_000_000)]]
}

test "a track that has ended by the starting position is handed nothing" {
  var volume = stocked_volume()
  show = volume.play("film", ["signing"], position: 1999ms)
  expect run(edit volume, 2) == [[], [film(1_500_000)]]
  expect not volume.is_playing(show) and volume.status(show) is none
}

test "a track that's longer than its film sets the length" {
  var volume = stocked_volume()
  show = volume.play("signing", ["film"], position: 1500ms)
  expect volume.status(show)?.length == 2s
  expect run(edit volume, 2) == [[], [Block { ..film(1_500_000), track: 1 }]]
}

test "a missing or unfinished file is reported before a bad position" {
  var volume = stocked_volume()
  _ = volume.create("audio", 1000, 1000)
  position = each(2s, -1ms, -1us, (1 << 60) * 1us, -(1 << 60) * 1us)
  expect volume.play("film", ["signing"], position) fails :bad_position
  expect volume.play("film", ["signing", "captions"], position) fails :not_found("captions")
  expect volume.play("film", ["audio"], position) fails :still_uploading("audio")
  expect volume.promised() == 0s
}

test "a finished track keeps its place, and plays again after a jump back" {
  var volume = stocked_volume()
  show = volume.play("film", ["signing"])
  _ = run(edit volume, 4)
  expect volume.promised() == 55_656us
  expect volume.remove("signing") fails :in_use

  volume.jump(show, 0s)
  volume.jump(show, 700ms)
  expect volume.status(show)?.position == 500ms
  expect run(edit volume, 4)
    == [[], [film(500_000), signing(125_000)], [film(1_000_000)], [film(1_500_000)]]
  expect not volume.is_playing(show) and volume.promised() == 0s
  expect volume.remove("signing") succeeds
}

test "a jump to where the playback already is costs a round, and a refused one doesn't" {
  var volume = stocked_volume()
  show = volume.play("film", position: 1s)
  _ = run(edit volume, 1)
  expect volume.jump(show, each(2s, -1us)) fails :bad_position
  expect run(edit volume, 1) == [[film(1_000_000)]]
  volume.jump(show, 1500ms)
  expect run(edit volume, 2) == [[], [film(1_500_000)]]
}

test "a jump before the first round shares its buffering with the start" {
  var volume = stocked_volume()
  show = volume.play("film")
  volume.jump(show, 1s)
  expect run(edit volume, 2) == [[], [film(1_000_000)]]
}

test "a paused playback stands still and keeps its share, and then carries straight on" {
  var volume = stocked_volume()
  show = volume.play("film", ["signing"])
  _ = run(edit volume, 2)
  volume.pause(show)
  for _ in 3..=5 {
    expect volume.run_round((_, _) => panic("it's paused")).promised == 55_656us
    expect volume.status(show)?.position == 500ms and volume.is_playing(show)
  }

  expect volume.remove("film") fails :in_use
  volume.pause(show)
  volume.resume(show)
  expect run(edit volume, 1) == [[film(500_000), signing(125_000)]]
  volume.resume(show)
  expect run(edit volume, 1) == [[film(1_000_000)]]
}

test "a film can be cued up while it's paused" {
  var volume = stocked_volume()
  show = volume.play("film")
  _ = run(edit volume, 2)
  volume.pause(show)
  volume.jump(show, 1s)
  expect run(edit volume, 1) == [[]] and volume.status(show)?.is_paused == true

  volume.resume(show)
  expect volume.jump(show, 2s) fails :bad_position
  expect run(edit volume, 1) == [[film(1_000_000)]]
}

test "resuming doesn't skip buffering that's still owed" {
  var volume = stocked_volume()
  show = volume.play("film")
  volume.pause(show)
  volume.resume(show)
  expect run(edit volume, 2) == [[], [film(0)]]
}

test "a paused playback reads only what it owes, and can be stopped" {
  var volume = stocked_volume()
  show = volume.play("film", position: 1500ms)
  volume.pause(show)
  reports = List.filled_by(3, _ => volume.run_round((_, _) => panic("it's paused")))
  expect reports.map(report => report.reading > 0s) == [true, false, false]
  expect volume.stop(show) and volume.promised() == 0s
}

fn lap() -> List<List<Block>> {
  [[film(0), signing(0)], [film(500_000), signing(125_000)], [film(1_000_000)], [film(1_500_000)]]
}

test "a looping film and its track start again with no gap" {
  var volume = stocked_volume()
  show = volume.play("film", ["signing"], is_looping: true)
  expect volume.status(show)?.length == 2s and volume.status(show)?.is_looping == true
  expect run(edit volume, 1) == [[]]
  for _ in 0..2 {
    expect run(edit volume, 4) == lap()
    expect volume.status(show)?.position == 0s
  }
}

test "with looping switched off, a playback ends when it next reaches its end" {
  (switched_after, last_round) = each((4, 5), (5, 9))
  var volume = stocked_volume()
  show = volume.play("film", ["signing"], is_looping: true)
  _ = run(edit volume, switched_after)
  volume.set_looping(show, false)
  rounds = last_round - switched_after
  expect run(edit volume, rounds) == lap().last_items(rounds)
  expect not volume.is_playing(show)
}

test "looping can be switched on just before the last round" {
  var volume = stocked_volume()
  show = volume.play("film")
  volume.pause(show)
  volume.resume(show)
  _ = run(edit volume, 4)
  volume.set_looping(show, true)
  expect run(edit volume, 2) == [[film(1_500_000)], [film(0)]]
}

test "a clip that's shorter than a round is handed over once a lap" {
  var volume = stocked_volume()
  store(edit volume, "clip", contents(100, 0), 1000, in_rounds: 1)
  clip = Block { track: 0, offset: 0, size: 100, is_last: true }
  alone = volume.play("clip", is_looping: true)
  expect volume.status(alone)?.length == 500ms
  expect run(edit volume, 5) == [[], [clip], [clip], [clip], [clip]]
  expect volume.stop(alone)

  signed = volume.play("clip", ["signing"], is_looping: true)
  expect volume.status(signed)?.length == 1s and run(edit volume, 1) == [[]]
  for _ in 0..3 {
    expect run(edit volume, 2) == [[clip, signing(0)], [signing(125_000)]]
  }
}

test "on a full disk, playbacks keep their places through laps, pauses and jumps" {
  var volume = stocked_volume(pace: :worst)
  shows = List.filled_by(32, _ => volume.play("film", is_looping: true))
  busy = Busy { needed: 513_991us, round: 500ms }
  _ = run(edit volume, 1)
  for _ in 2..=100 {
    var served = List<Playback>()
    _ = volume.run_round((cue, _) => served.push(cue.playback))
    expect served.size == 32 and shows.all(show => served.has(show))
    expect volume.play("film") fails :busy(busy)
  }

  for show in shows { volume.pause(show) }
  expect run(edit volume, 1) == [[]]
  expect volume.play("film") fails :busy(busy)
  expect volume.play("film", position: 2s) fails :bad_position

  for show in shows {
    volume.jump(show, 1s)
    volume.resume(show)
  }

  expect run(edit volume, 2) == [[], List.filled(32, film(1_000_000))]
}

test "a playback that has ended or been stopped refuses every control" {
  var volume = stocked_volume()
  show = volume.play("film", ["signing"], position: 1999ms)
  if each(true, false) { expect volume.stop(show) } else { _ = run(edit volume, 2) }

  expect volume.pause(show) fails :ended
  expect volume.resume(show) fails :ended
  expect volume.set_looping(show, true) fails :ended
  expect volume.jump(show, each(0s, 2s)) fails :ended
  expect volume.status(show) is none and run(edit volume, 2) == [[], []]
}
