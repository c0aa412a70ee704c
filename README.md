# playback
A media file system on one simulated disk, for a museum whose films, sign language videos and audio descriptions mustn't stutter. It places each file by its data rate, and admits a playback only if every stream can still be fed in the worst case.

Add it to a project with `stet add PATH museum/playback`, where PATH is this folder.

```stet
import museum/playback { Volume }

fn upload(edit volume: Volume, name: Str, bytes: [u8], rate: Int) {
  id = volume.create(name, bytes.size, rate)  // The rate is in bytes a second.
  var sent = 0
  while not volume.is_ready(name) {
    sent += volume.write(id, bytes[sent..])

    // Nothing is playing yet. Once something is, every round has bytes that need passing on.
    _ = volume.run_round((_, _) => {})
  }
}

fn main() {
  var volume = Volume.new(playback.desktop_disk())
  upload(edit volume, "whales", List.filled(3_000_000, u8(1)), 3_000_000)
  upload(edit volume, "whales.signing", List.filled(250_000, u8(2)), 250_000)

  show = volume.play("whales", ["whales.signing"]) catch refusal {
    Console.print("Please wait: {refusal}")
    return
  }

  while volume.is_playing(show) {
    _ = volume.run_round((cue, bytes) => {
      Console.print("track {cue.track} plays {bytes.size} bytes from {cue.offset}")
    })
  }
}
```

| Call | What it does |
|-|-|
| `Volume.new(model, settings)` | Makes an empty disk from a data sheet. `Settings` has the round's length (500ms), the rate that counts as demanding, the upload buffer's size, and `pace: :worst` for a disk that takes all of its stated time. |
| `create(name, size, rate)` | Sets aside room for a file, and returns the `UploadId` that stands for this one upload. |
| `write(id, bytes)` | Takes as many of its next bytes as the upload buffer holds, and returns how many. Once the file is removed, every write fails with `:canceled`, even if the name is in use again. |
| `play(film, tracks, position, is_looping)` | Starts them all after one round of buffering, or fails and says why. By default they play once, from the beginning. |
| `pause(playback)`, `resume(playback)` | Hold it and carry on, each from the next round. |
| `jump(playback, position)` | Moves it at once. The next round buffers, even if it's paused, so a film can be cued up. |
| `set_looping(playback, is_looping)` | Switches looping on or off, with no gap. |
| `status(playback)` | Gives its `position`, `length`, `is_paused` and `is_looping`, or none once it has ended. |
| `run_round(deliver)` | Passes on each stream's bytes, runs one round of simulated time while they play, and reports how the time was spent. To play in real time, call it once per round. |
| `set_upload_reserve(reserve)`, `upload_reserve()` | Set and give the time in each round that's kept for uploads. It starts at zero, and one below zero or longer than the round fails with `:bad_reserve`. |
| `stop(playback)`, `remove(name)` | End a playback, and delete a file, ready or not, which cancels its upload. |
| `is_ready`, `is_playing`, `info`, `names`, `promised`, `free_bytes` | Say how things stand. |

Each control acts on a film and all its tracks. It fails with `:ended` once the playback is over, and a jump outside the playback fails with `:bad_position`. Positions are rounded down to a whole round. **A lap is a whole number of rounds,** so a short last block still takes a round: a looping clip of 1.2s starts again every 1.5s. Until a playback ends or is stopped, all its files keep their shares of the round, so stop one that a visitor has paused and left.

demo/main.stet shows a looping gallery beside a visitor at a kiosk, and then draws each round while galleries fill the disk and staff upload a film. Build it with `stet build demo/main.stet -o tmp/demo`, and run `tmp/demo`.

## Keeping time for uploads
Galleries that loop can book the whole round, and then no upload finishes. After `volume.set_upload_reserve(100ms)`, `play` refuses as busy any playback that would leave uploads less than that, whether or not one is waiting. The refusal's `needed` includes the reserve, and `promised` doesn't. Uploads still have any other time that isn't promised.

**Reserve at least `settle + stroke + 2 * rotation`, which is 32,666µs on the desktop disk.** A write only starts if it's sure to finish, and that's enough for a sector wherever the arm is. A smaller reserve is accepted, but then a booked disk may turn galleries away and still write nothing. More time goes to writing, up to `upload_buffer` a round for each file. On the desktop disk, a reserve of 100ms leaves room for 25 films of 1 MB/s in place of 32, and uploads another at about 10 MB a round.

**Set it before the galleries fill the disk.** You can change it between any two rounds, but a running playback never loses its time. A reserve that's raised late is accepted, and goes to uploads as playbacks end. While `promised() + upload_reserve()` is more than a round, nothing new is admitted, and uploads have only what isn't promised. Loops don't end by themselves, so stop some until the two fit.

## Limits
- **Files are never moved.** A film that was stored on slow tracks stays there when faster ones are freed. With its tracks and the reserve it may not fit in a round, so even an idle disk can refuse it as busy. Waiting won't help: lower the reserve, or remove the film and upload it again.
- **A paused playback holds its time for good,** and its files can't be removed, until it's stopped or plays to its end.
- **A `Playback` or an `UploadId` is only for the volume that returned it.** Another volume acts on its own playback of that number, or its own upload of that name and number.
- **Small gaps slow an upload,** even on a nearly empty disk, since it fills the nearest ones first and each costs a seek. Among 10,800 gaps of 8 kB, one that takes 17 rounds took 1,037.
- **Slow senders use up the reserve,** since each write costs a seek however short it is. Behind 30 that each sent 1,000 bytes a round, an upload that takes 5 rounds took 60.
- **The disk is in memory,** so what's stored has to fit there. An unfinished upload also holds as much as it has taken, up to `upload_buffer`. With no limit on that, a file takes twice its size until it's ready.

## How it works
A file is cut into blocks of one round's data, and stored in runs of whole blocks, so a stream costs one seek a round. Demanding files fill the disk from the fast outer edge, and the others from the inner edge. A round reads every stream's next block in one sweep inward, so the time that it promises is

    2 strokes of the arm + for each stream: settling + a full turn + its block's transfer in its slowest zone

where a transfer includes its track switches and the arm's way back over them. A playback is admitted if that and the upload reserve fit in a round. Uploads come after the reads, and get the round less the promise.

## What's proved
These hold on any data sheet, and after any series of calls. The next two sections say what they leave out.
- **No stream runs dry.** No round is overbooked or ends late. A playback only waits while it's paused, and for one round after a start or a jump. In all other rounds, it's handed one block from each of its files that haven't ended, before the disk reads or writes anything. Nothing else is handed over.
- **Blocks join up.** Each starts within a byte of the playback's position, just where the file's previous block ends. It lasts for its round at the file's rate, unless the file ends first.
- **No block is empty,** if its file plays at least a byte a round. Such a file's last block is the one that holds its last byte.
- **A playback keeps its place.** Each round that it plays moves it on by a round, or from its end straight to its beginning if it's looping. All its files keep their shares until it's stopped, or plays its longest file's last block with looping off.
- **Each control does just what it says,** and `status` reports the result. A control is refused exactly when the playback has ended or the position is bad, and then nothing changes. None changes the promise, or any other playback.
- **What plays is what was uploaded.** The bytes that a stream is handed are the ones that `write` took for that file, at that offset, whatever else is stored or removed.
- **A canceled upload reaches no file.** `write` only adds to the file that its id was created for. Once that's removed, every write to the id is refused as canceled and changes nothing, whatever is created later.
- **A film and its tracks start together,** or else the request is refused and nothing changes. From then on they're always at the same position, and they end together. Ready files are refused only for a bad position, or if the promise with them, plus the reserve, doesn't fit in a round.
- **Uploads keep out of the promise.** The disk spends no more than the unpromised time on writing, and only after the round's reads. Only `run_round` takes any of the disk's time.
- **Uploads get the rest.** Once `write` has taken all of a file, a round only leaves it unfinished if too little unpromised time remains to be sure of another write. That's less than `settle + stroke + 2 * rotation`.
- **No gallery takes the reserve.** The promise never grows into it. So once the promise and the reserve fit in a round, they keep fitting until the reserve is raised. A reserve that's raised takes no time back from running playbacks.
- **Only `set_upload_reserve` changes the reserve,** and it changes nothing else. The call is refused exactly when the reserve is below zero or longer than the round.
- **A large enough reserve keeps uploads moving.** It has to be at least `settle + stroke + 2 * rotation`, and fit in a round with the promise. Then each round writes at least a sector of the first upload in the queue that has a sector waiting. That each upload gets its turn is only tested.
- **Running streams are left alone** by `create`, `write`, `remove`, `play` and `set_upload_reserve`, and `stop` ends only the playback that it's given. A file can't be removed until its playback is over.
- **Files never overlap,** and no free sector is lost.
- **A file is placed by its rate.** It's in runs of whole blocks, in zones that are fast enough to play it alone. A demanding file gets the outermost gaps that can hold and feed a block, and any other file the innermost. A valid new file is refused only if the outermost zone is too slow for it, or such gaps can't hold all of it.
- **A refusal gives a true reason,** such as a name that's missing or taken, a track that's still uploading, or a file that's playing or too fast.
- **An upload's buffer** holds no more than the bytes that it has taken, and their padding.
- **A stream's buffer** is at most two rounds of its data, each rounded up to a sector.
- **The simulated disk** has its data sheet's zones and times, with the longest tracks outermost. It never takes longer than its stated timing, and reads back what was written. A data sheet and settings are accepted exactly when they're within the limits in NOTES.md, and a round has time to read a sector.
- **No index, sum or division in the package can panic, and every loop ends.**

## Where the proofs stop
- The package panics on purpose at three limits: 2^56 playbacks, 2^56 created files, and 146,000 years of simulated time. `stet add` counts four calls of `panic`, and also a guard and a loop that only the claims show to be safe. The proofs don't cover running out of memory, a panic in Stet's own libraries, or one in your `deliver`.
- A claim can't name the calls of a closure. So deliveries are proved as far as `hand_over`, a one-line function that calls `deliver`. That it does, and that nothing else does, is only tested.
- Most claims are proved only for the closures and arguments that this project passes, such as its own `deliver`s. `stet add` also runs the proofs that rule out panics, which takes about a minute the first time.
- The proofs about time and placement use the code's own formulas for the worst case of a seek or a read, and its own record of which zone a sector is in.
- Time in the proofs is the simulated disk's. In real time, it's up to you to call `run_round` once a round, and to keep `deliver` quick.

## What's only tested
- That the worst-case formulas and each sector's zone match the data sheet, and that the disk goes at the `pace` that was asked for.
- Which error `Volume.new` gives, and `create` for an impossible size or rate. The times in a `busy` refusal, and what `info`, `names`, `promised` and `free_bytes` report.
- How fast an upload goes, beyond a sector a round, and that uploads take turns.
- That an upload of many rounds gets to its end, and that any upload does if a round is shorter than `settle + stroke + 2 * rotation`.
- That `remove` frees a file's memory, that an upload's buffer stops at `upload_buffer`, and that an upload allocates little else. test/memory.stet measures the whole program's peak.
- That a reserve of zero changes no answer, and that no reserve changes where a file goes.

tests/museum.tests runs random days on random disks against a plain model, which says where each file must go, why a call is refused, and what each player is handed while visitors pause, jump and loop, and the staff change the reserve. At the end of a day, every upload has to finish and play back. tests/turns.tests checks that no upload waits for more than a round for each of the others, even while galleries ask for all but the reserve, and test/real_time.stet that uploads don't delay a delivery by the real clock. test/full_size.stet times a full-length film: with its two tracks, 90 minutes (6.8 GB) took 4 seconds to upload and 6 to play in 12 galleries, in about as much memory as the files. It then loops it on a full disk, and checks that no gallery loses a block to another film's upload in the reserve, or to a kiosk's controls.

slow/release.sh adds the package to a new project, and releases the example above, the demo and a program that makes every call. A user's release has to find the proofs without proofs/found, so run it after any change to the code or a claim. It takes a few minutes, and isn't part of the gate.
