import ./blocks { Blocks }
import ./geometry { Geometry }
import ./layout { most_blocks }
import ./samples { small_disk }
import ./space { Edge, FreeSpace }

// The small disk, with rounds of 100ms.
type Rig { geometry: Geometry, space: FreeSpace, scheduler: Scheduler, uploads: List<Upload> = [] }

fn Rig.new(pace: Pace, round: RoundLength = 100_000) -> Rig {
  geometry = Geometry.new(small_disk())
  scheduler = Scheduler.new(geometry.timing, pace, round)
  Rig { space: FreeSpace.new(geometry.zones), geometry, scheduler }
}

fn Rig.layout(edit self, count: Int, sectors: Int, edge: Edge) -> Frozen<Layout> {
  @place(Blocks { size: count * sectors * 512, rate: sectors * 5120, round: 100_000 }, edge)
}

fn Rig.place(edit self, blocks: Blocks, edge: Edge) -> Frozen<Layout> {
  Frozen.of(Layout.place(blocks, edge, @geometry.timing, @geometry.zones[0], edit @space))
}

fn Rig.admit(edit self, layouts: [Frozen<Layout>]) -> Playback {
  @scheduler.admit(layouts, Playhead { length: most_blocks(layouts), block: 0 })
}

fn Rig.run_round(edit self) -> RoundReport {
  @scheduler.run_round(edit @uploads, (_, _) => {})
}

// Starts an upload whose bytes are all waiting in its buffer.
fn Rig.upload(edit self, sectors: Int) {
  var upload = Upload.new("upload", @layout(sectors, 1, :outer), sectors * 512)
  _ = upload.receive(List.filled(sectors * 512, u8(1)))
  @uploads.push(upload)
}

test "a film and its tracks are admitted or refused together" {
  var rig = Rig.new(:worst)
  film = rig.layout(3, 200, :outer)  // Its share is 34,060us.
  audio = rig.layout(3, 1, :inner)   // Its share is 12,500us.
  first = rig.admit([film, audio])
  expect rig.scheduler.promised() == 6120 + 34_060 + 12_500

  // There's room for the film and one track, but not for two.
  expect rig.admit([film, audio, audio]) fails Busy { needed: 111_740us, round: 100ms }
  expect rig.scheduler.streams.size == 2
  second = rig.admit([film, audio])

  expect rig.scheduler.stop(first) and not rig.scheduler.stop(first)
  expect rig.scheduler.streams.map(stream => stream.playback) == [second, second]
  expect rig.scheduler.stop(second) and rig.scheduler.promised() == 0
}

test "a round can be booked to its last microsecond" {
  spare = each(0, -1)
  var rig = Rig.new(:worst, 6120 + 2 * 34_060 + spare)

  // A file this fast is a single block, whatever the round.
  blocks = Blocks { size: 200 * 512, rate: 1 << 30, round: rig.scheduler.round }
  film = rig.place(blocks, :outer)
  if spare == 0 {
    expect rig.admit([film, film]) succeeds
  } else {
    expect rig.admit([film, film]) fails Busy { .. }
  }
}

test "a playback starts after one round, and gives its time back when it ends" {
  var rig = Rig.new(:typical)
  _ = rig.admit([rig.layout(3, 200, :outer), rig.layout(2, 1, :inner)])
  var rounds = List<List<(Int, Int)>>(), promises = List<Duration>()
  for _ in 0..5 {
    var played = List<(Int, Int)>()
    report =
      rig.scheduler.run_round(edit rig.uploads, (cue, _) => played.push((cue.track, cue.offset)))
    rounds.push(played.sorted())
    promises.push(report.promised)
  }

  expect rounds == [[], [(0, 0), (1, 0)], [(0, 102_400), (1, 512)], [(0, 204_800)], []]
  expect promises == [52_680us, 52_680us, 52_680us, 52_680us, 0us]
  expect rig.scheduler.disk.clock == 500_000
}

// In the order that they're admitted, these would send the arm across the disk seven times.
test "a full round on the slowest disk uses nearly all of its promise, and no more" {
  var rig = Rig.new(:worst)
  outer = rig.layout(4, 1, :outer)
  inner = rig.layout(4, 1, :inner)
  _ = rig.admit([outer, inner, outer, inner, outer, inner, outer])
  expect rig.admit([outer]) fails Busy { .. }

  _ = rig.run_round()
  report = rig.run_round()
  expect report.promised == 92_020us and report.reading == 91_960us
}

test "an upload fills the leftover time, and leaves the promise alone even if it isn't used" {
  var rig = Rig.new(each(Pace.all))
  _ = rig.admit([rig.layout(3, 200, :outer)])
  rig.upload(2000)
  report = rig.run_round()
  expect report.promised == 40_180us and report.reading < report.promised
  expect 45ms < report.uploading <= 59_820us
}

test "an upload waits while playback has the whole round" {
  var rig = Rig.new(:typical)
  _ = rig.admit([rig.layout(2, 700, :outer)])
  rig.upload(1)
  for _ in 0..3 { expect rig.run_round().uploading == 0s }
  expect rig.run_round().uploading > 0s and rig.uploads[0].is_complete()
}

test "a round can end at the end of time" {
  round = 1 << 20
  var rig = Rig.new(each(Pace.all), round)
  rig.scheduler.rounds_done = end_of_time / round - 2
  rig.scheduler.disk.idle_until(end_of_time - 2 * round)
  _ = rig.admit([rig.place(Blocks { size: 9000, rate: 1000, round }, :inner)])
  for _ in 0..2 { expect rig.run_round().reading > 0s }
}

test "a long upload doesn't hold up a short one" {
  var rig = Rig.new(:worst)
  rig.upload(2900)
  rig.upload(10)
  for _ in 0..2 { _ = rig.run_round() }
  expect rig.uploads.map(upload => upload.is_complete()) == [false, true]
}
