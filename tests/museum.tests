// Runs random days at a museum, on random disks, through the public calls alone. A plain model
// that's written from the spec and the data sheet judges every answer.

import playback { DiskModel, FileInfo, Pace, Playback, Settings, Volume, ZoneModel }
import random { Rng }

data Title { bytes: List<u8>, rate: Int, sent: Int = 0 }

// A visitor's player. It starts one round after it's admitted, and uses exactly the file's rate.
data Player { playback: Playback, track: Int, name: Text, rounds: Int = 0, received: Int = 0 }

type Museum {
  sheet: DiskModel,
  round: Int,  // In microseconds.
  volume: Volume,
  titles: Map<Text, Title> = Map(),
  players: List<Player> = [],
  finished: Int = 0,
  refused: Int = 0,
}

fn Museum.new(edit rng: Rng, pace: Pace) -> Museum {
  var sectors_per_track = 60
  zones = List.filled_by(1 + rng.below(4), _ => {
    sectors_per_track -= rng.below(15)
    ZoneModel { tracks: 1 + rng.below(8), sectors_per_track }
  })

  sheet = DiskModel {
    zones,
    rotation: (1 + rng.below(6000)) * 1us,
    settle: rng.below(3000) * 1us,
    stroke: rng.below(12_000) * 1us,
    track_switch: rng.below(2000) * 1us,
  }

  round = 45_000 + rng.below(60_000)
  settings = Settings {
    round: round * 1us,
    demanding_rate: 40_000,
    upload_buffer: 1 + rng.below(40_000),
    pace,
  }

  Museum { sheet, round, volume: Volume.new(sheet, settings) }
}

fn Museum.info(self, name: Str) -> FileInfo { @volume.info(name) else panic("{name} is missing") }

// The sectors in a round of the file.
fn Museum.block_sectors(self, name: Str) -> Int {
  info = @info(name)
  min(info.size * 1_000_000, info.rate * @round).ceil_div(512_000_000)
}

// The worst case for a round that reads these files, from the data sheet.
fn Museum.worst_case(self, names: [Text]) -> Int {
  if names.is_empty() { return 0 }
  tracks = @sheet.zones.sum(zone => zone.tracks)
  var total = 2 * @sheet.stroke.micros()
  for name in names {
    slowest_zone = @info(name).runs.map(run => run.zone).max() else panic("a file has a run")
    per_track = @sheet.zones[slowest_zone].sectors_per_track
    sectors = @block_sectors(name)
    switches = (per_track - 1 + sectors - 1) / per_track  // It starts on a track's last sector.
    total += (@sheet.settle + @sheet.rotation + @sheet.track_switch * switches).micros()
    total += (sectors * @sheet.rotation.micros()).ceil_div(per_track)
    total += (switches * @sheet.stroke.micros()).ceil_div(tracks)
  }

  total
}

fn Museum.playing(self) -> List<Text> { @players.map(player => player.name) }

fn Museum.create(edit self, name: Str, edit rng: Rng) {
  if @titles.has(name) { return }
  rate = 1 + rng.below([30, 20_000, 200_000][rng.below(3)])
  size = 1 + rng.below(1 + rate * 6 / 10)
  @volume.create(name, size, rate) catch problem {
    expect problem is :no_space | :too_fast
    return
  }

  seed = rng.below(251)
  @titles[name] = Title {
    bytes: List.filled_by(size, at => u8((at + at / 251 + seed) % 251)),
    rate,
  }

  // Each run is a whole number of rounds, and the buffer is two.
  info = @info(name)
  expect info.runs.all(run => run.sectors % @block_sectors(name) == 0)
  expect info.buffer_size == 2 * 512 * @block_sectors(name)
}

fn Museum.remove(edit self, name: Str) {
  if not @titles.has(name) {
    expect @volume.remove(name) fails :not_found
  } else if @playing().has(name) {
    expect @volume.remove(name) fails :in_use
  } else {
    @volume.remove(name)
    _ = @titles.swap_remove(name)
  }
}

fn Museum.play(edit self, edit rng: Rng) {
  ready = @titles.keys().filter(name => @volume.is_ready(name))
  if ready.is_empty() { return }
  names = List.filled_by(1 + rng.below(6), _ => ready[rng.below(ready.size)])
  tracks = names[1..].map(name => name[..])
  needed = @worst_case(@playing() + names)
  if needed > @round {
    expect @volume.play(names[0], tracks) fails :busy(_)
    @refused += 1
    return
  }

  show = @volume.play(names[0], tracks)
  for track, name in names { @players.push(Player { playback: show, track, name }) }
}

fn Museum.stop(edit self, edit rng: Rng) {
  if @players.is_empty() { return }
  show = @players[rng.below(@players.size)].playback
  expect @volume.stop(show)
  @players.retain(player => player.playback != show)
}

fn Museum.run_round(edit self, edit rng: Rng) {
  for name in @titles.keys() {
    edit title = @titles.get(name) else panic("it's a key")
    title.sent += @volume.write(name, title.bytes[title.sent..].first_items(rng.below(60_000)))
  }

  promised = @worst_case(@playing())
  var cues = List<(playback.Cue, List<u8>)>()
  report = @volume.run_round((cue, bytes) => cues.push((cue, copy bytes)))
  expect report.promised.micros() == promised and report.reading <= report.promised
  expect report.uploading.micros() <= @round - promised
  expect cues.size == @players.count(player => player.rounds > 0)

  var still_playing = List<Player>()
  for player in @players {
    title = @titles.get(player.name) else panic("it's playing")
    var next = Player { ..player, rounds: player.rounds + 1 }
    if player.rounds > 0 {
      (cue, bytes) = cues.first_where(((each, _)) => {
        each.playback == player.playback and each.track == player.track
      }) else panic("{player.name} ran dry")

      // It has what it plays up to the end of this round, and not a byte more.
      played = player.rounds * @round * title.rate
      next.received = min(played.ceil_div(1_000_000), title.bytes.size)
      expect cue.offset == player.received and bytes == title.bytes[player.received..next.received]
      expect cue.is_last == (played >= title.bytes.size * 1_000_000)
      if cue.is_last {
        @finished += 1
        continue
      }
    }

    still_playing.push(next)
  }

  @players = still_playing
}

fn run_day(seed: u64, pace: Pace, steps: Int) -> Museum {
  var rng = random.new(seed)
  var museum = Museum.new(edit rng, pace)
  for _ in 0..steps {
    name = "file {rng.below(8)}"
    match rng.below(16) {
      0..=2 => museum.create(name, edit rng)
      3 | 4 => museum.remove(name)
      5..=8 => museum.play(edit rng)
      9 => museum.stop(edit rng)
      else => museum.run_round(edit rng)
    }
  }

  museum
}

test "every rule holds through a random day" (seed: u64, pace: Pace) {
  _ = run_day(seed, pace, 150)
}

test "a long day has plenty of refusals, and of streams that play to the end" {
  museum = run_day(each(1, 2, 3), each(Pace.all), 1500)
  expect museum.refused > 20 and museum.finished > 20
}
