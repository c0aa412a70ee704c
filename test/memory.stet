// Checks the whole program's peak memory. A peak never falls, so the smallest limit comes first.
import playback { Settings, Volume }
import unix { Process }

data Failed { problem: Text }

fn check(is_right: Bool, problem: Str) {
  if not is_right { fail Failed { problem } }
}

fn check_peak(job: Str, limit: Int) {
  :ok(_, _, peak) = Process.resource_usage() else panic("the peak can't be read")
  Console.print("{job}: {peak.with_commas()} bytes at the peak")
  check(peak < limit, "{job} took {limit.with_commas()} bytes or more")
}

// Returns how many bytes were handed over.
fn run_round(edit volume: Volume) -> Int {
  var played = 0
  _ = volume.run_round((_, bytes) => { played += bytes.size })
  played
}

fn create_many_files() {
  var volume = Volume.new(playback.desktop_disk())
  uploads = List.filled_by(700, i => volume.create("film {i}", 100_000_000, 1_000_000))
  check_peak("creating 700 files", 100_000_000)

  taken = volume.write(uploads[350], List.filled(50_000_000, u8(1)))
  check(taken == 16_769_824, "the default buffer took {taken} bytes")
}

fn start_a_huge_upload_beside_a_loop() {
  var volume = Volume.new(playback.desktop_disk(), Settings { upload_buffer: Int.max_value() })
  bytes = List.filled(50_000_000, u8(1))
  film = volume.create("film", 2_000_000, 1_000_000)
  _ = volume.write(film, bytes[..2_000_000])
  _ = run_round(edit volume)
  _ = volume.play("film", is_looping: true)
  _ = run_round(edit volume)

  huge = volume.create("huge", 200_000_000_000, 1_000_000)
  check(volume.write(huge, bytes) == bytes.size, "a buffer with no limit turned bytes away")
  for round in 1..=4 {
    if round == 4 { volume.remove("huge") }
    check(run_round(edit volume) == 500_000, "the loop ran dry")
  }

  check_peak("starting a file of 200 GB", 500_000_000)
}

// The two rates put it at opposite edges of the disk.
fn store_and_remove_a_film() {
  var volume = Volume.new(playback.desktop_disk())
  size = 1_000_000_000
  piece = List.filled(16 << 20, u8(1))
  for rate in [1_000_000, 250_000].repeat(3) {
    upload = volume.create("film", size, rate)
    var sent = 0
    while not volume.is_ready("film") {
      sent += volume.write(upload, piece.first_items(size - sent))
      _ = run_round(edit volume)
    }

    volume.remove("film")
  }

  check_peak("storing and removing 1 GB six times", 1_300_000_000)
}

fn main() {
  create_many_files()
  start_a_huge_upload_beside_a_loop()
  store_and_remove_a_film()
}
