# playback
A media file system on one simulated disk, for a museum whose films, sign language videos and audio descriptions mustn't stutter. It places each file by its data rate, and admits a playback only if every stream can still be fed in the worst case.

Add it to a project with `stet add PATH museum/playback`, where PATH is this folder.

```stet
import museum/playback { Volume }

fn upload(edit volume: Volume, name: Str, bytes: [u8], rate: Int) {
  volume.create(name, bytes.size, rate)  // The rate is in bytes a second.
  var sent = 0
  while not volume.is_ready(name) {
    sent += volume.write(name, bytes[sent..])

    // Nothing is playing yet. Once something is, every round has bytes that need passing on.
    _ = volume.run_round((_, _) => {})
  }
}

fn main() {
  var volume = Volume.new(playback.desktop_disk())
  upload(edit volume, "whales", List.filled(3_000_000, u8(1)), 3_000_000)
  upload(edit volume, "whales.signing", List.filled(250_000, u8(2)), 250_000)

  show = volume.play("whales", ["whales.signing"]) catch refusal {
    Console.print("Please wait: {refusal}")
    return
  }

  while volume.is_playing(show) {
    _ = volume.run_round((cue, bytes) => {
      Console.print("track {cue.track} plays {bytes.size} bytes from {cue.offset}")
    })
  }
}
```

| Call | What it does |
|-|-|
| `Volume.new(model, settings)` | Makes an empty disk from a data sheet. `Settings` has the round's length (500ms), the rate that counts as demanding, the upload buffer's size, and `pace: :worst` for a disk that takes all of its stated time. |
| `create(name, size, rate)` | Sets aside room for a file. |
| `write(name, bytes)` | Takes as many of its next bytes as the upload buffer holds, and returns how many. |
| `play(film, tracks)` | Starts them all after one round of buffering, or fails and says why. |
| `run_round(deliver)` | Runs one round of simulated time, passes on each stream's bytes, and reports how the time was spent. To play in real time, call it once per round. |
| `stop(playback)`, `remove(name)` | End a playback, and delete a file or cancel its upload. |
| `is_ready`, `is_playing`, `info`, `names`, `promised`, `free_bytes` | Say how things stand. |

demo/main.stet draws each round while galleries fill the disk and staff upload a film. Build it with `stet build demo/main.stet -o tmp/demo`, and run `tmp/demo`.

## How it works
A file is cut into blocks of one round's data, and stored in runs of whole blocks, so a stream costs one seek a round. Demanding files fill the disk from the fast outer edge, and the others from the inner edge. A round reads every stream's next block in one sweep inward, so the time that it promises is

    2 strokes of the arm + for each stream: settling + a full turn + its block's transfer in its slowest zone

where a transfer includes its track switches and the arm's way back over them. A playback is admitted if that fits in a round. Uploads come after the reads, and get the round less the promise.

## What's proved
These hold for every call that returns, on any data sheet.
- The simulated disk never takes longer than its stated timing.
- An admitted stream never runs dry. No round is overbooked or ends late, each block is read before the round in which it plays, and a block lasts for that round at the file's rate. No round drops a stream before its end.
- A film and the tracks that were asked for all start in the same round, or else the request is refused and nothing changes.
- Uploads take no more than the part of a round that wasn't promised, and write nothing until its reads are done.
- A stream's buffer is two rounds of its data, each rounded up to a sector.

## What's only tested
- That every round hands each player its block, and that the bytes are the ones that were uploaded.
- Where files are placed, that they never overlap, and that uploads finish.
- That the stated timing follows the data sheet, and that `play` refuses ready files only if the sum above doesn't fit.
- That nothing panics. The indexes and sums that aren't proved are checked at run time.

tests/museum.tests runs random days on random disks against a plain model. test/full_size.stet times a full-length film: with its two tracks, 90 minutes (6.8 GB) took 9 seconds to upload and 5 to play in 12 galleries, in about as much memory as the files.
