// Times the package at a museum's size. It uploads a film and its two tracks, plays them in as many
// galleries as are admitted, and checks the edges of every block that arrives.
//
// The argument is the film's length in minutes, or 5 if there's none. Each minute takes 76 MB.
import playback { Playback, Settings, Volume }

data Title { name: Text, rate: Int }

const titles: List<Title> = [
  Title { name: "film", rate: 1_000_000 },
  Title { name: "signing", rate: 250_000 },
  Title { name: "description", rate: 16_000 },
]

// Each byte of a file is its offset modulo this.
const period = 251

fn store(edit volume: Volume, title: Title, size: Int) {
  pattern = List.filled_by(period + (1 << 20), at => u8(at % period))
  volume.create(title.name, size, title.rate)
  var sent = 0
  while not volume.is_ready(title.name) {
    taken = volume.write(title.name, pattern[sent % period..].first_items(size - sent))
    sent += taken
    if taken == 0 {
      _ = volume.run_round((_, _) => {})
    }
  }
}

fn main() -> u8 {
  minutes = if Env.args().first() is some(text) { text.to_int() else 0 } else { 5 }
  if not 1 <= minutes <= 600 {
    Log.line("usage: full_size [MINUTES], from 1 to 600")
    return 2
  }

  var volume = Volume.new(playback.desktop_disk(), Settings { pace: :worst })
  start = Clock.monotonic()
  for title in titles { store(edit volume, title, title.rate * minutes * 60) }
  stored = Clock.monotonic()
  size = titles.sum(title => title.rate * minutes * 60)
  Console.print("uploaded {size.with_commas()} bytes in {stored - start}")

  var shows = List<Playback>()
  loop {
    shows.push(volume.play("film", ["signing", "description"]) catch _ { break })
  }

  var played = 0, longest = 0s
  while volume.is_playing(shows[0]) {
    report = volume.run_round((cue, bytes) => {
      last = bytes.size - 1
      if bytes[0] != cue.offset % period or bytes[last] != (cue.offset + last) % period {
        panic("wrong bytes")
      }

      played += bytes.size
    })

    longest = max(longest, report.reading)
  }

  if played != shows.size * size { panic("missing bytes") }
  Console.print(
    "{shows.size} galleries played {played.with_commas()} bytes in {Clock.monotonic() - stored}"
  )
  Console.print("the longest round's reads took {longest} of 500ms")
  0
}
