// Checks that uploads share the leftover time, while files come and go, and either a clip has some
// of the rounds to itself or galleries ask for all but the reserve.

import playback { DiskModel, Pace, Settings, UploadId, Volume, ZoneModel }
import random
import ../src/samples { contents }
import ./helpers { pass_round, small_volume, store }

test "files that haven't been given bytes yet don't hold up a short upload" {
  var volume = small_volume()
  film = volume.create("film", 1_400_000, 102_400)
  audio = volume.create("audio", 1000, 5120)
  for i in 0..10 { _ = volume.create("later {i}", 1000, 5120) }
  for _ in 0..each(0..12) { _ = pass_round(edit volume) }

  _ = volume.write(film, contents(1_400_000, 0))
  _ = volume.write(audio, contents(1000, 1))
  for _ in 0..2 { _ = pass_round(edit volume) }
  expect volume.is_ready("audio") and not volume.is_ready("film")
}

test "uploads take turns in the gaps between showings of a clip" {
  var volume = small_volume()
  store(edit volume, "clip", contents(2 * 700 * 512, 0), 700 * 5120)
  film = volume.create("film", 1_000_000, 102_400)
  audio = volume.create("audio", 1000, 5120)
  for _ in 0..each(0, 1) { _ = pass_round(edit volume) }

  _ = volume.write(film, contents(1_000_000, 1))
  _ = volume.write(audio, contents(1000, 2))

  // The clip has three rounds in every four to itself.
  for _ in 0..2 {
    _ = volume.play("clip")
    for _ in 0..3 { expect pass_round(edit volume).uploading == 0s }
    expect pass_round(edit volume).uploading > 0s
  }

  expect volume.is_ready("audio")
}

// An upload whose buffer is kept full. Since the disk last wrote any of it, it has `missed` some
// rounds that had no playback or a reserve, and the `others` have had bytes written.
data Sender { name: Text, upload: UploadId, missed: Int = 0, others: Set<Text> = Set() }

type Office { volume: Volume, bytes: List<u8>, senders: List<Sender> = [] }

fn Office.new(pace: Pace, upload_buffer: Size) -> Office {
  // A round of 100ms writes about 80,000 bytes.
  sheet = DiskModel {
    zones: [ZoneModel { tracks: 1_000_000, sectors_per_track: 20 }],
    rotation: 10ms,
    settle: 2ms,
    stroke: 3ms,
    track_switch: 1ms,
  }

  volume = Volume.new(sheet, Settings { round: 100ms, upload_buffer, pace })
  var office = Office { volume, bytes: List.filled(200_000, u8(1)) }

  // The clip plays for one round, and leaves too little of it for any write.
  store(edit office.volume, "clip", office.bytes[..70_000], 700_000)
  office
}

fn Office.start_sending(edit self, name: Str, upload: UploadId) {
  expect @volume.write(upload, @bytes) < @bytes.size
  @senders.push(Sender { name, upload })
}

fn Office.run_round(edit self) {
  report = pass_round(edit @volume)

  // A full buffer only takes more bytes if some have left it.
  var served = Set<Text>()
  for sender in @senders {
    if @volume.write(sender.upload, @bytes) > 0 { served.add(sender.name) }
  }

  for edit sender in @senders {
    if served.has(sender.name) {
      sender = Sender { name: sender.name, upload: sender.upload }
    } else {
      if report.promised == 0s or @volume.upload_reserve() > 0s { sender.missed += 1 }
      sender.others.add_all(served)
      expect sender.missed <= sender.others.size
    }
  }
}

test "an upload waits for no more than a round for each of the others" (seed: u64, pace: Pace) {
  var rng = random.new(seed)
  var office = Office.new(pace, 20_000 + rng.below(150_000)), names = List<Text>()
  for step in 0..80 {
    match rng.below(10) {
      0 | 1 => {
        name = "file {step}"
        upload = office.volume.create(name, 20_000_000, [5120, 512_000][rng.below(2)])
        names.push(name)

        // The rest never get any bytes.
        if rng.below(2) == 0 { office.start_sending(name, upload) }
      }
      2 => if not names.is_empty() {
        name = names.remove(rng.below(names.size))
        office.volume.remove(name)
        office.senders.retain(sender => sender.name != name)
      }
      3 => if office.volume.promised() == 0s { _ = office.volume.play("clip") }
      else => office.run_round()
    }
  }
}

test "with a reserve, every upload keeps moving however many galleries ask" (
  seed: u64,
  pace: Pace,
) {
  var rng = random.new(seed)
  var office = Office.new(pace, 20_000 + rng.below(150_000))
  films = List.filled_by(6, i => "film {i}")
  for film in films {
    size = 1 + rng.below(30_000)
    store(edit office.volume, film, office.bytes[..size], 10 * size)  // It plays for one round.
  }

  // That's a seek across the disk and two turns.
  office.volume.set_upload_reserve(25ms)
  for step in 0..40 {
    if office.senders.size < 4 and rng.below(4) == 0 {
      name = "file {step}"
      upload = office.volume.create(name, 20_000_000, [5120, 512_000][rng.below(2)])
      office.start_sending(name, upload)
    }

    for _ in 0..20 {
      _ = office.volume.play(films[rng.below(6)], is_looping: rng.below(20) == 0) catch :busy(_) {}
    }

    expect office.volume.play("clip") fails :busy(_)
    expect 0s < office.volume.promised() <= 75ms
    office.run_round()
  }
}
