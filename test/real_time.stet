// Checks that uploads don't keep a player waiting in real time. A block lasts for exactly a round,
// so one that comes later in its call of `run_round` than the last one did leaves a gap.
import playback { Volume }

const rounds = 9

fn main() -> u8 {
  var volume = Volume.new(playback.desktop_disk())
  bytes = List.filled(16_000_000, u8(1))
  film = volume.create("film", bytes.size, 1_000_000)
  _ = volume.write(film, bytes)
  _ = volume.run_round((_, _) => {})
  _ = volume.play("film")
  _ = volume.run_round((_, _) => {})

  names = ["comets", "corals", "caves", "clouds"]
  uploads = names.map(name => volume.create(name, rounds * bytes.size, 1_000_000))

  var late = 0
  for _ in 0..rounds {
    for upload in uploads { _ = volume.write(upload, bytes) }
    start = Clock.monotonic()
    var waits = List<Duration>()
    _ = volume.run_round((_, _) => waits.push(Clock.monotonic() - start))
    whole_call = Clock.monotonic() - start
    Console.print("the block came {waits[0]} into a call of {whole_call}")
    if waits[0] > whole_call / 2 { late += 1 }
  }

  // Nearly all of each call is the uploads' copying. A busy machine can hold up the odd one.
  if late > rounds / 2 {
    Log.line("the film waited for the uploads in {late} of {rounds} rounds")
    return 1
  }

  0
}
