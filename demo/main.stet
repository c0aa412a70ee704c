// A morning at the museum. One gallery loops a film while a visitor uses a kiosk. Then galleries
// start the film until the disk is fully booked, while the staff upload another.
import playback { Cue, Playback, PlaybackStatus, RoundReport, Volume }

const seconds = 6
const film = "whales.film"
const tracks: List<Text> = ["whales.signing", "whales.description"]

fn store(edit volume: Volume, name: Str, rate: Int) {
  bytes = List.filled(rate * seconds, u8(1))
  upload = volume.create(name, bytes.size, rate)
  var sent = 0
  while not volume.is_ready(name) {
    sent += volume.write(upload, bytes[sent..])

    // Nothing is playing yet. Once something is, every round has bytes that need passing on.
    _ = volume.run_round((_, _) => {})
  }

  info = volume.info(name) else panic("it was just stored")
  Console.print(
    "{name.pad_end(18)} {rate.with_commas().pad_start(9)} B/s in zone {info.runs[0].zone}, "
      + "{info.share.ms()}ms a round, {info.buffer_size.ceil_div(1024)} KiB of buffer"
  )
}

// Draws a round, at 10ms to a character.
fn bar(report: RoundReport) -> Text {
  reading = report.reading / 10ms
  promised = report.promised / 10ms
  drawn = "#".repeat(reading) + "-".repeat(promised - reading) + "u".repeat(report.uploading / 10ms)
  "|{drawn.pad_end(50)}|"
}

// What a playback's screen shows in a round, from its status before it and the cues in it.
fn screen(status: PlaybackStatus?, cues: [Cue]) -> Text {
  some(now) = status else return "ended"
  action = if not cues.is_empty() { "plays" } else if now.is_paused { "paused" } else { "buffers" }
  "{action} at {now.position}"
}

fn loop_beside_a_kiosk(edit volume: Volume) {
  gallery = volume.play(film, [tracks[0]], position: 4s, is_looping: true)
  kiosk = volume.play(film, [tracks[0], tracks[1]])
  Console.print("\nlooping gallery   kiosk             before the round")

  var round = 0
  while volume.is_playing(gallery) or volume.is_playing(kiosk) {
    round += 1
    news = match round {
      4 => {
        volume.pause(kiosk)
        "the visitor pauses"
      }
      6 => {
        volume.resume(kiosk)
        "the visitor resumes"
      }
      8 => {
        volume.jump(kiosk, 4.5s)
        "the visitor skips ahead"
      }
      11 => {
        volume.jump(kiosk, 4s)
        "the visitor goes back"
      }
      14 => {
        volume.set_looping(gallery, false)
        "the staff switch the gallery's loop off"
      }
      else => ""
    }

    before = [gallery, kiosk].map(show => (show, volume.status(show)))
    var cues = List<Cue>()
    _ = volume.run_round((cue, _) => cues.push(cue))
    screens = before.map(((show, status)) => {
      screen(status, cues.filter(cue => cue.playback == show)).pad_end(18)
    })

    Console.print("{screens.join("")}{news}".trim_end())
  }
}

fn fill_the_galleries(edit volume: Volume) {
  comets = List.filled(120_000_000, u8(2))
  upload = volume.create("comets.film", comets.size, 3_000_000)
  Console.print("\n# reading   - promised but not needed   u uploading")

  var shows = List<Playback>(), sent = 0, played = 0, round = 0
  while round == 0 or shows.any(show => volume.is_playing(show)) {
    round += 1
    var news = ""
    if round <= 11 {
      news = {
        shows.push(volume.play(film, [tracks[0], tracks[1]]))
        " gallery {round} starts"
      } catch refusal {
        " gallery {round} is refused: {refusal}"
      }
    }

    if not volume.is_ready("comets.film") { sent += volume.write(upload, comets[sent..]) }
    report = volume.run_round((_, bytes) => { played += bytes.size })
    Console.print("{bar(report)}{news}")
  }

  Console.print("\n{shows.size} galleries played {played.with_commas()} bytes.")
  if volume.is_ready("comets.film") { Console.print("comets.film was uploaded meanwhile.") }
}

fn main() {
  var volume = Volume.new(playback.desktop_disk())
  store(edit volume, film, 3_000_000)
  store(edit volume, tracks[0], 250_000)
  store(edit volume, tracks[1], 16_000)

  loop_beside_a_kiosk(edit volume)
  fill_the_galleries(edit volume)
}
