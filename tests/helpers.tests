// What the tests of a whole volume share. They use only the public calls.

import playback { Pace, Playback, RoundReport, Settings, Volume }
import ../src/samples { small_disk }

// With rounds of 100ms, a rate of 5,120 is a sector a round.
pub fn small_volume(pace: Pace = :worst) -> Volume {
  Volume.new(small_disk(), Settings { round: 100ms, demanding_rate: 100_000, pace })
}

// A desktop disk with "film", of four blocks, and "signing", of two.
pub fn stocked_volume(reserve: Duration? = none, pace: Pace = :typical) -> Volume {
  var volume = Volume.new(playback.desktop_disk(), Settings { pace })
  store(edit volume, "film", List.filled(2_000_000, u8(1)), 1_000_000, in_rounds: 1)
  store(edit volume, "signing", List.filled(250_000, u8(1)), 250_000, in_rounds: 1)
  if reserve is some(time) { volume.set_upload_reserve(time) }
  volume
}

// Runs a round, and ignores what plays in it.
pub fn pass_round(edit volume: Volume) -> RoundReport {
  volume.run_round((_, _) => {})
}

// Uploads a file, with one write before each round. If `in_rounds` is given, it has to take just
// that many.
pub fn store(edit volume: Volume, name: Str, bytes: [u8], rate: Int, in_rounds: Int? = none) {
  upload = volume.create(name, bytes.size, rate)
  var sent = 0, rounds = 0
  while not volume.is_ready(name) {
    sent += volume.write(upload, bytes[sent..])
    _ = pass_round(edit volume)
    rounds += 1
  }

  expect sent == bytes.size
  if in_rounds is some(expected) { expect rounds == expected }
}

// What a playback handed each track, and how many rounds it took, including the one for buffering.
pub data Played { show: Playback, tracks: List<List<u8>>, rounds: Int }

pub fn play_through(edit volume: Volume, film: Str, tracks: [Str] = []) -> Played {
  show = volume.play(film, tracks)
  var played = Played { show, tracks: List.filled(1 + tracks.size, List<u8>()), rounds: 0 }
  while volume.is_playing(show) {
    _ = volume.run_round((cue, bytes) => played.tracks[cue.track].extend(bytes))
    played.rounds += 1
  }

  played
}

// A block that was handed over.
pub data Block { track: Int, offset: Int, size: Int, is_last: Bool }

// Runs some rounds, and returns the blocks of each, in the order of their tracks.
pub fn run(edit volume: Volume, rounds: Size) -> List<List<Block>> {
  List.filled_by(rounds, _ => {
    var blocks = List<Block>()
    _ = volume.run_round((cue, bytes) => {
      blocks.push(Block {
        track: cue.track,
        offset: cue.offset,
        size: bytes.size,
        is_last: cue.is_last,
      })
    })

    blocks.sorted_by(block => block.track)
  })
}

// The message of a call that has to be refused.
pub fn refusal<E: Shown>(call: fn() fails E) -> Text {
  call() catch problem { return "{problem}" }
  panic("the call wasn't refused")
}
