// A morning at the museum. Galleries start a film until the disk is fully booked, while the staff
// upload another.
import playback { Playback, RoundReport, Volume }

const seconds = 6
const film = "whales.film"
const tracks: List<Text> = ["whales.signing", "whales.description"]

fn store(edit volume: Volume, name: Str, rate: Int) {
  bytes = List.filled(rate * seconds, u8(1))
  volume.create(name, bytes.size, rate)
  var sent = 0
  while not volume.is_ready(name) {
    sent += volume.write(name, bytes[sent..])

    // Nothing is playing yet. Once something is, every round has bytes that need passing on.
    _ = volume.run_round((_, _) => {})
  }

  info = volume.info(name) else panic("it was just stored")
  Console.print(
    "{name.pad_end(18)} {rate.with_commas().pad_start(9)} B/s in zone {info.runs[0].zone}, "
      + "{info.share.ms()}ms a round, {info.buffer_size.ceil_div(1024)} KiB of buffer"
  )
}

// Draws a round, at 10ms to a character.
fn bar(report: RoundReport) -> Text {
  reading = report.reading / 10ms
  promised = report.promised / 10ms
  drawn = "#".repeat(reading) + "-".repeat(promised - reading) + "u".repeat(report.uploading / 10ms)
  "|{drawn.pad_end(50)}|"
}

fn main() {
  var volume = Volume.new(playback.desktop_disk())
  store(edit volume, film, 3_000_000)
  store(edit volume, tracks[0], 250_000)
  store(edit volume, tracks[1], 16_000)

  upload = List.filled(120_000_000, u8(2))
  volume.create("comets.film", upload.size, 3_000_000)
  Console.print("\n# reading   - promised but not needed   u uploading")

  var shows = List<Playback>(), sent = 0, played = 0, round = 0
  while round == 0 or shows.any(show => volume.is_playing(show)) {
    round += 1
    var news = ""
    if round <= 11 {
      news = {
        shows.push(volume.play(film, [tracks[0], tracks[1]]))
        " gallery {round} starts"
      } catch refusal {
        " gallery {round} is refused: {refusal}"
      }
    }

    if not volume.is_ready("comets.film") { sent += volume.write("comets.film", upload[sent..]) }
    report = volume.run_round((_, bytes) => { played += bytes.size })
    Console.print("{bar(report)}{news}")
  }

  Console.print("\n{shows.size} galleries played {played.with_commas()} bytes.")
  if volume.is_ready("comets.film") { Console.print("comets.film was uploaded meanwhile.") }
}
