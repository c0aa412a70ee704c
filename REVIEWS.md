# Reviews

Since these reviews, bug 1 and points 5, 6 and 11 have been mended, along with point 7's empty block. The owner has kept the other answers, and README.md gives them as limits.

## 2027-01-08, at 1b423fb
One bug was found. It's in using the package from another project. No call gave a wrong answer.

### Bug 1. A program that imports the package and runs a round can't be released
**Input.** With PATH as this folder, and stet 20270105-b000e3838:

    stet new caller tool empty
    cd caller
    stet add PATH museum/playback

Put README.md's example in src/main.stet, and run `stet release`. This shorter program does the same:

    import museum/playback { Volume }

    fn main() {
      var volume = Volume.new(playback.desktop_disk())
      _ = volume.run_round((_, _) => {})
    }

**The right answer.** A release is built. SPEC.md asks for "a package that other programs import", these are README.md's own steps, and nothing can be uploaded or played without `run_round`.

**What happened.** `stet add` and `stet build` pass, and the example runs correctly. But there's no release:

    deps/museum.playback/src/scheduler.stet:558: not proved: no proof was found. The search reached its limit where the function ends at line 564.
      It couldn't prove `any after in uploads { identical(before, after) }` (line 559).
      66 more claims are held up by this one, with no other problem found so far: …
    The release wasn't built.
    release: FAILED: the claim at deps/museum.playback/src/scheduler.stet:558 isn't proved.

- The caller's `stet prove`, `stet prove --thorough` and `stet release --fresh` fail at the same line. So does a release with demo/main.stet as the caller.
- A caller that only makes a volume and prints `free_bytes()` is released.
- `stet prove` passes in this project, and so does `stet prove deps` in the caller's. The release still fails after that.
- It's older than the upload reserve: the package at 4be8ee6 fails on the same claim.

README.md now warns of this under "Where the proofs stop". That line should go when it's fixed.

### For the owner to decide
README.md or NOTES.md names each of these, so they aren't counted as bugs. Each was tried, on the desktop disk, and could hurt a user.
1. **A reserve that's set too late is accepted, and gives uploads nothing.** With 32 films of 1 MB/s looping, `set_upload_reserve(100ms)` succeeds and reads back as 100ms. A 50 MB upload still isn't ready after 1,000 rounds, and no call says why. It's the same with the 32 paused. The ticket says that uploads have at least the reserve in each round. This is question 1 in NOTES.md.
2. **A reserve that's too small is accepted too.** With 736µs and 32 loops, the same upload isn't ready after 1,000 rounds. With 32,666µs, which README.md advises, it takes 12.
3. **An idle disk can refuse a stored film as busy.** Create a file of 240 GB, store a film of 70 MB/s with tracks of 250 and 16 kB/s, remove the 240 GB, and reserve 100ms. With nothing playing, `play` is refused as busy, needing 561,731µs. Waiting never helps, and the film isn't moved to the faster room that's now free.
4. **One volume's `Playback` controls another's.** Start a playback on each of volumes a and b. Calling `b.stop` with a's returns true, and stops b's gallery.
5. **A very large `upload_buffer` ends the program.** With `Int.max_value()`, creating a file of 200 GB stops with "The program ran out of memory", and every gallery with it.

### What else was tried
All of it was done from a separate project that added the package, and found nothing.
- Nine reserves from 0 to 500ms, including the exact fit of 103,825µs and a microsecond more. Admissions, promises and `needed` agree with the ticket's rule.
- 2,050 random disks, with down to one sector a track, no seek time, rounds from 1ms to 1s, upload buffers from a byte, and rates from a byte a second. Each had exactly the advised reserve, up to 12 loops and up to 4 uploads. Every round wrote something, kept to its times and handed each loop the right bytes. All 7,683 uploads played back as they were sent.
- The smallest and largest sizes, rates and positions, an empty name, names with an accent and a newline, and a film as its own track.
- 40,000 small files that upload at once, and then 1,000 more after half are removed. That took under 4 seconds.

### What's called proved
Each sentence of that part of README.md was read against its claims. One said too much: no claim ties the zone that a file's run is timed by to the data sheet's zones. In a scratch copy where every zone of the free space started at track 0, all 339 claims were still proved, and a test in playback.tests failed. README.md now calls that only tested, along with how fast an upload goes.

## 2027-01-08, a second review, at 3dd5edc
No new bug was found. This one looked at the controls, placement after removals, long runs and several callers.

**Bug 1 above is still open.** README.md's example fails to release at the same claim, and so it does when the package is added from the archive that `stet publish` writes. The caller's `stet run` and `stet test` pass, and so does `stet release` in this project.

### For the owner to decide
These follow from the rules in README.md and NOTES.md, or could fairly be wanted, so they aren't counted as bugs. Each was tried on the desktop disk. They're numbered on from the list above.

6. **A canceled upload can write into its replacement.** One sender creates "x", of 8 bytes, and writes `AAAA`. Another removes it, creates it again and writes `BBBB`. The first one's next `AAAA` is accepted, and the file becomes ready and plays `BBBBAAAA`. The only sign is that the second sender's last write is refused as too many bytes. Should a canceled upload's writes be refused?
7. **A loop can have a gap of up to a round on every lap.** A clip of 1.2s at 1 MB/s is handed 500, 500 and 200 kB, so its player has nothing for 0.3s a lap. At worst it's handed nothing for a whole round: 1.5s of sound at 11,025 bytes a second, rounded up to 16,538 bytes, gets 5,513, 5,512, 5,513 and then 0 bytes. The empty block is the one marked as last. NOTES.md only mentions empty deliveries for files slower than a byte a round.
8. **Paused playbacks hold the disk for good.** After 32 loops of 1 MB/s had been paused for a simulated day, a new one was still refused as busy, and the film couldn't be removed.
9. **Small gaps slow an upload, even on a nearly empty disk.** With a reserve of 100ms and 25 loops, 90 minutes of audio description (86.4 MB at 16 kB/s) uploads in 17 rounds. Create 1,000 clips of 8 kB at that rate first, and remove every other one, and it takes 64. With 21,600 clips it takes 1,037, which is nearly nine minutes.
10. **Slow senders use up the reserve.** With the same reserve and loops, a 50 MB upload takes 5 rounds alone. Behind 30 uploads that each send only 1,000 bytes a round, it takes 60.
11. **Removing a file doesn't give its memory back.** Storing and removing a file of 1 GB six times peaks at 1 GB. If every other one is below the demanding rate, it peaks at 2 GB, though the disk never holds more than one.

### What else was tried
Apart from the demo, all of it was done from a separate project that added the package. It found nothing.
- 1,500 random days, with 4.7 million calls, against a new model in Python. Rounds were from 1ms to an hour, including the lengths of video frames, and disks had up to 12 zones, some of them alike. Sizes, rates and positions were at and beside the edges of a sector and a round.
  - 54,544 files, 21,289 of them in several runs, had the right runs, zones, share and buffer size. `free_bytes`, `names` and `promised` agreed throughout.
  - 108,161 playbacks were handed 1.5 million blocks, among pauses, jumps, laps, stops and changes of the reserve. Each had the right bytes in the right round, also when a name had been removed and used again.
  - Every refusal's message gave the right reason, and each busy one the right times, to the microsecond.
- A simulated week with 41 loops on a full disk. Together they were handed exactly a week's bytes, in 9 seconds, and it took no more memory than a day.
- 200 tasks that share one volume, each asking for a film with its track, and pausing and resuming it, while another task runs the rounds. Each got the right number of bytes.
- A `deliver` that saves to a file, data sheets of up to 320,000 zones, and the demo as README.md builds it.

README.md's list of what's proved wasn't checked again, as the issue asked.
