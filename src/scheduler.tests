import ./blocks { Blocks }
import ./disk { Pace }
import ./geometry { Geometry }
import ./samples { small_disk }
import ./space { Edge, FreeSpace }

// The small disk, with rounds of 100ms.
type Rig { geometry: Geometry, space: FreeSpace, scheduler: Scheduler }

fn Rig.new(pace: Pace) -> Rig {
  geometry = Geometry.new(small_disk())
  scheduler = Scheduler.new(Disk.new(geometry.timing, pace), 100_000)
  Rig { space: FreeSpace.new(geometry.zones), geometry, scheduler }
}

fn Rig.file(edit self, count: Int, sectors: Int, edge: Edge) -> Frozen<Layout> {
  blocks = Blocks { size: count * sectors * 512, rate: sectors * 5120, round: 100_000 }
  Frozen.of(Layout.place(blocks, edge, @geometry.timing, @geometry.zones[0], edit @space))
}

test "a film and its tracks are admitted or refused together" {
  var rig = Rig.new(:worst)
  film = rig.file(3, 200, :outer)  // Its share is 34,060us.
  audio = rig.file(3, 1, :inner)   // Its share is 12,500us.
  first = rig.scheduler.admit([film, audio])
  expect rig.scheduler.promised() == 6120 + 34_060 + 12_500

  // There's room for the film and one track, but not for two.
  expect rig.scheduler.admit([film, audio, audio]) fails Busy { needed: 111_740us, round: 100ms }
  expect rig.scheduler.streams.size == 2
  second = rig.scheduler.admit([film, audio])

  expect rig.scheduler.stop(first) and not rig.scheduler.stop(first)
  expect rig.scheduler.streams.map(stream => stream.playback) == [second, second]
  expect rig.scheduler.stop(second) and rig.scheduler.promised() == 0
}

test "a round can be booked to its last microsecond" {
  var rig = Rig.new(:worst)
  film = rig.file(3, 200, :outer)
  var exact = Scheduler.new(rig.scheduler.disk, 6120 + 2 * 34_060)
  var short = Scheduler.new(rig.scheduler.disk, 6120 + 2 * 34_060 - 1)
  expect exact.admit([film, film]) succeeds
  expect short.admit([film, film]) fails Busy { .. }
}
