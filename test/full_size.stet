// Times the package at a museum's size. It uploads a film and its two tracks, plays them in as many
// galleries as are admitted, and checks the edges of every block that arrives. Then the galleries
// loop them, first while the staff upload another film, and then while a visitor works a kiosk.
//
// The argument is the film's length in minutes, or 5 if there's none. Each minute takes 136 MB.
import playback { Cue, Playback, Settings, Volume }
import random

data Title { name: Text, rate: Int }

const titles: List<Title> = [
  Title { name: "film", rate: 1_000_000 },
  Title { name: "signing", rate: 250_000 },
  Title { name: "description", rate: 16_000 },
]

// Each byte of a file is its offset modulo this.
const period = 251

fn store(edit volume: Volume, title: Title, size: Int) {
  pattern = List.filled_by(period + (1 << 20), at => u8(at % period))
  upload = volume.create(title.name, size, title.rate)
  var sent = 0
  while not volume.is_ready(title.name) {
    taken = volume.write(upload, pattern[sent % period..].first_items(size - sent))
    sent += taken
    if taken == 0 {
      _ = volume.run_round((_, _) => {})
    }
  }
}

fn check_edges(cue: Cue, bytes: [u8]) {
  last = bytes.size - 1
  if bytes[0] != cue.offset % period or bytes[last] != (cue.offset + last) % period {
    panic("wrong bytes")
  }
}

// Uploads a film in a reserve of 100ms, while another gallery asks to loop before every round. It
// returns how many rounds that took.
fn upload_beside_the_galleries(edit volume: Volume, size: Int) -> Int {
  volume.set_upload_reserve(100ms)
  var shows = List<Playback>()
  while ask_to_loop(edit volume) is some(show) { shows.push(show) }

  _ = volume.run_round((_, _) => {})

  bytes = List.filled(32 << 20, u8(1))
  upload = volume.create("premiere", size, 1_000_000)
  var sent = 0, rounds = 0
  while not volume.is_ready("premiere") {
    if ask_to_loop(edit volume) is not none { panic("a gallery took the reserve") }
    sent += volume.write(upload, bytes.first_items(size - sent))
    var served = 0
    report = volume.run_round((cue, block) => {
      check_edges(cue, block)
      served += 1
    })

    if served != shows.size * titles.size { panic("a gallery ran dry") }
    if report.uploading == 0s { panic("the upload stalled") }
    rounds += 1
  }

  for show in shows { _ = volume.stop(show) }
  volume.set_upload_reserve(0s)
  rounds
}

fn ask_to_loop(edit volume: Volume) -> Playback? {
  volume.play("film", ["signing", "description"], is_looping: true) catch _ { return none }
}

// Plays two laps on a full disk. Every round has to hand each gallery the next block of each file.
fn loop_beside_a_kiosk(edit volume: Volume, galleries: Int, lap_rounds: Int) {
  kiosk = volume.play("film", ["signing", "description"], is_looping: true)
  for _ in 0..galleries {
    _ = volume.play("film", ["signing", "description"], is_looping: true)
  }

  _ = volume.run_round((_, _) => {})

  var rng = random.new(1)
  for round in 0..2 * lap_rounds {
    match rng.below(4) {
      0 => volume.pause(kiosk)
      1 => volume.jump(kiosk, rng.below(lap_rounds) * 500ms)
      else => volume.resume(kiosk)
    }

    var served = 0
    _ = volume.run_round((cue, bytes) => {
      check_edges(cue, bytes)
      if cue.playback != kiosk {
        if cue.offset != round % lap_rounds * titles[cue.track].rate / 2 { panic("wrong block") }
        served += 1
      }
    })

    if served != galleries * titles.size { panic("a gallery ran dry") }
  }
}

fn main() -> u8 {
  minutes = if Env.args().first() is some(text) { text.to_int() else 0 } else { 5 }
  if not 1 <= minutes <= 600 {
    Log.line("usage: full_size [MINUTES], from 1 to 600")
    return 2
  }

  var volume = Volume.new(playback.desktop_disk(), Settings { pace: :worst })
  start = Clock.monotonic()
  for title in titles { store(edit volume, title, title.rate * minutes * 60) }
  stored = Clock.monotonic()
  size = titles.sum(title => title.rate * minutes * 60)
  Console.print("uploaded {size.with_commas()} bytes in {stored - start}")

  var shows = List<Playback>()
  loop {
    shows.push(volume.play("film", ["signing", "description"]) catch _ { break })
  }

  var played = 0, longest = 0s
  while volume.is_playing(shows[0]) {
    report = volume.run_round((cue, bytes) => {
      check_edges(cue, bytes)
      played += bytes.size
    })

    longest = max(longest, report.reading)
  }

  if played != shows.size * size { panic("missing bytes") }
  Console.print(
    "{shows.size} galleries played {played.with_commas()} bytes in {Clock.monotonic() - stored}"
  )
  Console.print("the longest round's reads took {longest} of 500ms")

  played_out = Clock.monotonic()
  rounds = upload_beside_the_galleries(edit volume, titles[0].rate * minutes * 60)
  ended = Clock.monotonic()
  Console.print(
    "another film was uploaded beside the loops in {rounds} rounds and {ended - played_out}"
  )

  loop_beside_a_kiosk(edit volume, shows.size - 1, minutes * 120)
  Console.print("{shows.size - 1} looped twice beside a kiosk in {Clock.monotonic() - ended}")
  0
}
