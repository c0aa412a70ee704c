# playback
This package is a media file system on one simulated disk, for a museum whose films, sign language videos and audio descriptions mustn't stutter. It places each file by its data rate, and starts a film only if every file that's playing can still be fed in the worst case. The staff's uploads use the time that's left over.

## Upload and play a film
Add the package to a project with `stet add PATH museum/playback`, where PATH is this folder. That runs the proofs that rule out panics, which takes about two minutes on four cores with an empty cache.

A `Volume` is a disk and its files. Its time passes in **rounds**, of 500ms by default, and only when you call `run_round`. Each round hands your function the bytes to play next, and writes some of any uploads to the disk. This program uploads a film of one second and its sign language track, and plays them together.

```stet
import museum/playback { Volume }

fn upload(edit volume: Volume, name: Str, bytes: [u8], rate: Int) {
  id = volume.create(name, bytes.size, rate)  // The rate is in bytes a second.
  var sent = 0
  while not volume.is_ready(name) {
    sent += volume.write(id, bytes[sent..])

    // Nothing is playing yet. Once something is, every round has bytes that need passing on.
    _ = volume.run_round((_, _) => {})
  }
}

fn main() {
  var volume = Volume.new(playback.desktop_disk())
  upload(edit volume, "whales", List.filled(3_000_000, u8(1)), 3_000_000)
  upload(edit volume, "whales.signing", List.filled(250_000, u8(2)), 250_000)

  show = volume.play("whales", ["whales.signing"]) catch refusal {
    Console.print("Please wait: {refusal}")
    return
  }

  while volume.is_playing(show) {
    _ = volume.run_round((cue, bytes) => {
      Console.print("track {cue.track} plays {bytes.size} bytes from {cue.offset}")
    })
  }
}
```

To upload a file, `create` it with its size and rate, and offer its bytes to `write`. That takes as many as its buffer has room for, so offer the rest after each round. The file can play once all of it is on the disk, which `is_ready` tells you.

To play a film, give `play` its name and the names of its **tracks**, the files that go with it. It starts them all as one **playback**, or refuses them all and says why. The next round fills their buffers, and each round after that hands over half a second of each file. The `cue` says which playback and track the bytes are for. The film is track 0, and the others count from 1 in the order that you named them. So this program prints four lines, two for each file. To play in real time, call `run_round` once every 500ms.

## How it works
A file is cut into **blocks**, each of which plays for one round. A file that's playing is a **stream**, and each round reads its next block. Files are stored in **runs** of whole blocks side by side, so a stream costs one seek a round.

A `DiskModel` is the disk's **data sheet**. It divides the disk into **zones**, of which the outer ones are the fastest. It also gives the time that any seek takes (`settle`), that crossing the whole disk adds to a seek (`stroke`), and that one turn takes (`rotation`). The **desktop disk**, from `desktop_disk()`, holds 301 GB. A **demanding** file, which by default is one of 500,000 bytes a second or more, goes as near to the outer edge as it can. The others fill the disk from the inner edge.

A round reads all its blocks in one sweep inward. A stream's **share** is the longest that its read can take, and the **promise** is the time that a round sets aside for all the reads:

    share   = settling + a full turn + a block's transfer in the file's slowest zone
    promise = 2 strokes of the arm + every stream's share

A transfer includes each switch from one of the disk's tracks to the next, and the arm's way back over them. Uploads come after the reads, and get the round less the promise. You can keep part of each round for them, which is the **reserve**. A playback is admitted if the promise with it, plus the reserve, fits in a round. Otherwise it's refused as busy.

## The calls
playback.stet has every public call, with its claims.

| Call | What it does |
|-|-|
| `Volume.new(model, settings)` | It makes an empty disk from a data sheet. `Settings` has the round's length, the rate that counts as demanding, the size of each upload's buffer (16 MiB) and the disk's **pace**. That's `:typical` by default, or `:worst` for a disk that always takes all of its stated time. |
| `create(name, size, rate)` | It sets aside room for a file, and returns the `UploadId` that stands for this one upload. |
| `write(id, bytes)` | It takes as many of the file's next bytes as the upload's buffer holds, and returns how many. Once the file is removed, every write fails with `:canceled`, even if the name is in use again. |
| `remove(name)` | It deletes a file that isn't playing, ready or not, and cancels its upload. |
| `is_ready(name)`, `names()`, `info(name)`, `free_bytes()` | They report on the files, and on the room that's left. |
| `play(film, tracks, position, is_looping)` | It starts them all after one round of buffering, or fails and says why. By default they play once, from the beginning. |
| `pause(playback)`, `resume(playback)` | They hold a playback and let it carry on, each from the next round. |
| `jump(playback, position)` | It moves a playback at once. The next round buffers, even if it's paused, so a film can be cued up. |
| `set_looping(playback, is_looping)` | It switches looping on or off. Each lap starts in the round after the last one ends. |
| `stop(playback)` | It ends a playback, and returns whether that was still playing. |
| `is_playing(playback)`, `status(playback)` | The first is true until a playback ends, even while it's paused. The second gives its `position`, `length`, `is_paused` and `is_looping`, or none once it has ended. |
| `run_round(deliver)` | It passes on each stream's bytes, runs one round of simulated time while they play, and reports how the time was spent. |
| `promised()` | It gives the next round's promise, which is zero if nothing is playing. |
| `set_upload_reserve(reserve)`, `upload_reserve()` | They set and give the reserve. It starts at zero, and one below zero or longer than the round fails with `:bad_reserve`. |

`pause`, `resume`, `jump` and `set_looping` are the **controls**, and each acts on a film and all its tracks. A control fails with `:ended` once the playback is over, and a jump outside the playback fails with `:bad_position`. Positions are rounded down to a whole round.

demo/main.stet shows a looping gallery beside a visitor at a kiosk, and then draws each round while galleries fill the disk and staff upload a film. Build it with `stet build demo/main.stet -o tmp/demo`, and run `tmp/demo`.

## Keeping time for uploads
Galleries that loop can book the whole round, and then no upload finishes. After `volume.set_upload_reserve(100ms)`, `play` refuses as busy any playback that would leave uploads less than that, whether or not one is waiting. The refusal's `needed` includes the reserve, and `promised` doesn't. Uploads still have any other time that isn't promised.

**Reserve at least `settle + stroke + 2 * rotation`, which is 32,666µs on the desktop disk.** A write only starts if it's sure to finish, and that's enough for a sector of 512 bytes wherever the arm is. A smaller reserve is accepted, but then a booked disk may turn galleries away and still write nothing. More time goes to writing, up to `upload_buffer` a round for each file.

For example, the desktop disk with the default settings can loop a film of 1 MB/s from its outermost zone in 32 galleries. A reserve of 100ms leaves room for 25. Beside those, another such film of 50 MB uploads in 5 rounds, if it's offered all its remaining bytes before each.

**Set the reserve before the galleries fill the disk.** You can change it between any two rounds, and the change counts at once, but a running playback never loses its time. A reserve that's raised late is accepted, and goes to uploads as playbacks end. While `promised() + upload_reserve()` is more than a round, nothing new is admitted, and uploads have only what isn't promised. Loops don't end by themselves, so stop some until the two fit.

## Limits
- **Files are never moved.** A film that was stored in a slow zone stays there when a faster one is freed. With its tracks and the reserve it may not fit in a round, so even an idle disk can refuse it as busy. Waiting won't help: lower the reserve, or remove the film and upload it again.
- **A paused playback holds its time for good.** Until a playback ends or is stopped, all its files keep their shares and can't be removed, even a short track that has finished. So stop one that a visitor has paused and left.
- **A lap is a whole number of rounds,** so a short last block still takes a round. With rounds of 500ms, a looping clip of 1.2s starts again every 1.5s.
- **A `Playback` or an `UploadId` is only for the volume that returned it.** Each volume numbers its own from 0. Another volume acts on its own playback of that number, or its own upload of that name and number. If it has none, it treats the playback as ended, or the upload as canceled.
- **Small gaps slow an upload,** even on a nearly empty disk, since it fills the nearest ones first and each costs a seek. Beside the 25 loops above, with their reserve of 100ms and the typical pace, a file of 86.4 MB at 16 kB/s uploads in 17 rounds. Among 10,800 gaps of 8 kB, it takes 1,037.
- **Slow senders use up the reserve,** since each write costs a seek however short it is. With the same loops, reserve and pace, the film of 50 MB takes 25 rounds in place of 5, if it's behind 30 like it that are each sent 1,000 bytes a round.
- **The disk is in memory,** so what's stored has to fit there, and doesn't outlast the program. An unfinished upload also holds as much as it has taken, with each block padded to whole sectors, up to `upload_buffer`. With no limit on that, a file takes twice its room until it's ready.
- **The arithmetic has to fit in 64 bits.** So a disk has at most 512 TiB, each of its times is at most a second, and a round is from 1ms to an hour.
- **No zone may be faster than the one outside it,** or be empty.

NOTES.md has the finer rules.

## What's proved
These hold on any data sheet, and after any series of calls. "Where the proofs stop" and "What's only tested" say what they leave out.

### The three guarantees
1. **An admitted stream never runs dry.** No round is overbooked or ends late. A playback only waits while it's paused, and for one round after a start or a jump. In all other rounds, it's handed one block from each of its files that haven't ended, before the disk reads or writes anything. Nothing else is handed over.
2. **A film and its tracks are admitted together or refused together.** A refusal changes nothing. Once they start, they're always at the same position, and they end together. Ready files are refused only for a bad position, or if the promise with them, plus the reserve, doesn't fit in a round.
3. **Uploads never take time that a round has promised to playback.** The disk spends no more than the unpromised time on writing, and only after the round's reads. Only `run_round` takes any of the disk's time.

### What a player is handed
- **What plays is what was uploaded.** The bytes that a stream is handed are the ones that `write` took for that file, at that offset, whatever else is stored or removed.
- **Blocks join up.** Each starts within a byte of the playback's position, just where the file's previous block ends. It lasts for its round at the file's rate, unless the file ends first.
- **No block is empty,** if its file plays at least a byte a round. Such a file's last block is the one that holds its last byte.
- **A stream's buffer** is at most two rounds of its data, each rounded up to a sector.

### Playbacks and their controls
- **A playback keeps its place.** Each round that it plays moves it on by a round, or from its end straight to its beginning if it's looping. All its files keep their shares until it's stopped, or plays its longest file's last block with looping off.
- **Each control does just what it says,** and `status` reports the result. A control is refused exactly when the playback has ended or the position is bad, and then nothing changes. None changes the promise, or any other playback.
- **Running streams are left alone** by `create`, `write`, `remove`, `play` and `set_upload_reserve`, and `stop` ends only the playback that it's given. A file can't be removed until its playback is over.

### Uploads and the reserve
- **A canceled upload reaches no file.** `write` only adds to the file that its id was created for. Once that's removed, every write to the id is refused as canceled and changes nothing, whatever is created later.
- **An upload's buffer** holds no more than the bytes that it has taken, and their padding.
- **Uploads get the rest.** Once `write` has taken all of a file, a round only leaves it unfinished if too little unpromised time remains to be sure of another write. That's less than `settle + stroke + 2 * rotation`.
- **No gallery takes the reserve.** The promise never grows into it. So once the promise and the reserve fit in a round, they keep fitting until the reserve is raised. A reserve that's raised takes no time back from running playbacks.
- **Only `set_upload_reserve` changes the reserve,** and it changes nothing else. The call is refused exactly when the reserve is below zero or longer than the round.
- **A large enough reserve keeps uploads moving.** It has to be at least `settle + stroke + 2 * rotation`, and fit in a round with the promise. Then each round writes at least a sector of the first upload in the queue that has a sector waiting. That each upload gets its turn is only tested.

### Files and the disk
- **Files never overlap,** and no free sector is lost.
- **A file is placed by its rate.** It's in runs of whole blocks, in zones that are fast enough to play it alone. A demanding file gets the outermost gaps that can hold and feed a block, and any other file the innermost. A valid new file is refused only if the outermost zone is too slow for it, or such gaps can't hold all of it.
- **The simulated disk** has its data sheet's zones and times, with the longest tracks outermost. It never takes longer than its stated timing, and reads back what was written. A data sheet and settings are accepted exactly when they're within the limits above, no time is negative, the rotation and the upload buffer are above zero, and a round has time to read a sector.

### Refusals and panics
- **A refusal gives a true reason,** such as a name that's missing or taken, a track that's still uploading, or a file that's playing or too fast.
- **No index, sum or division in the package can panic, and every loop ends.**

## Where the proofs stop
- The package panics on purpose at three limits: 2^56 playbacks, 2^56 created files, and 146,000 years of simulated time. `stet add` counts four calls of `panic`, and also a guard and a loop that only the claims show to be safe. The proofs don't cover running out of memory, a panic in Stet's own libraries, or one in your `deliver`.
- A claim can't name the calls of a closure. So deliveries are proved as far as `hand_over`, a one-line function that calls `deliver`. That it does, and that nothing else does, is only tested.
- Most claims are proved only for the closures and arguments that this project passes, such as its own `deliver`s.
- The proofs about time and placement use the code's own formulas for the worst case of a seek or a read, and its own record of which zone a sector is in.
- Time in the proofs is the simulated disk's. In real time, it's up to you to call `run_round` once a round, and to keep `deliver` quick.

## What's only tested
Tests check these, and no proof does.
- The worst-case formulas and each sector's zone match the data sheet, and the disk goes at the pace that was asked for.
- `Volume.new` gives the right error, and so does `create` for an impossible size or rate. A busy refusal has the right times, and refusals print the right words.
- `info`, `names`, `promised` and `free_bytes` report how things stand.
- Uploads take turns, and write more than a sector a round when there's time.
- An upload of many rounds gets to its end, and so does any upload if a round is shorter than `settle + stroke + 2 * rotation`.
- `remove` frees a file's memory, an upload's buffer stops at `upload_buffer`, and an upload allocates little else.
- A reserve of zero changes no answer, and no reserve changes which files can be created or where they go.

tests/museum.tests runs random days on random disks against a plain model, which says where each file must go, why a call is refused, and what each player is handed while visitors pause, jump and loop, and the staff change the reserve. At the end of a day, every upload has to finish and play back. tests/turns.tests checks that no upload waits for more than a round for each of the others, even while galleries ask for all but the reserve.

test/real_time.stet checks that uploads don't delay a delivery by the real clock, and test/memory.stet measures the whole program's peak memory. test/full_size.stet times a film with two tracks, of 5 minutes or as many as you give it, as it's uploaded and played in every gallery that's admitted. It then loops the film on a full disk, and checks that no gallery loses a block to another film's upload in the reserve, or to a kiosk's controls.

## Changing the package
Run slow/release.sh after any change to the code or a claim. It adds the package to a new project, and releases the example above, the demo and a program that makes every call. It takes a few minutes, so it isn't part of the gate in .ci/run. Its first lines say why the proof steps that are marked "Release hint" have to stay.

The tests of a whole volume share the helpers in tests/helpers.tests.
