# Reviews

## 2027-01-08, at 1b423fb
One bug was found. It's in using the package from another project. No call gave a wrong answer.

### Bug 1. A program that imports the package and runs a round can't be released
**Input.** With PATH as this folder, and stet 20270105-b000e3838:

    stet new caller tool empty
    cd caller
    stet add PATH museum/playback

Put README.md's example in src/main.stet, and run `stet release`. This shorter program does the same:

    import museum/playback { Volume }

    fn main() {
      var volume = Volume.new(playback.desktop_disk())
      _ = volume.run_round((_, _) => {})
    }

**The right answer.** A release is built. SPEC.md asks for "a package that other programs import", these are README.md's own steps, and nothing can be uploaded or played without `run_round`.

**What happened.** `stet add` and `stet build` pass, and the example runs correctly. But there's no release:

    deps/museum.playback/src/scheduler.stet:558: not proved: no proof was found. The search reached its limit where the function ends at line 564.
      It couldn't prove `any after in uploads { identical(before, after) }` (line 559).
      66 more claims are held up by this one, with no other problem found so far: …
    The release wasn't built.
    release: FAILED: the claim at deps/museum.playback/src/scheduler.stet:558 isn't proved.

- The caller's `stet prove`, `stet prove --thorough` and `stet release --fresh` fail at the same line. So does a release with demo/main.stet as the caller.
- A caller that only makes a volume and prints `free_bytes()` is released.
- `stet prove` passes in this project, and so does `stet prove deps` in the caller's. The release still fails after that.
- It's older than the upload reserve: the package at 4be8ee6 fails on the same claim.

README.md now warns of this under "Where the proofs stop". That line should go when it's fixed.

### For the owner to decide
README.md or NOTES.md names each of these, so they aren't counted as bugs. Each was tried, on the desktop disk, and could hurt a user.
1. **A reserve that's set too late is accepted, and gives uploads nothing.** With 32 films of 1 MB/s looping, `set_upload_reserve(100ms)` succeeds and reads back as 100ms. A 50 MB upload still isn't ready after 1,000 rounds, and no call says why. It's the same with the 32 paused. The ticket says that uploads have at least the reserve in each round. This is question 1 in NOTES.md.
2. **A reserve that's too small is accepted too.** With 736µs and 32 loops, the same upload isn't ready after 1,000 rounds. With 32,666µs, which README.md advises, it takes 12.
3. **An idle disk can refuse a stored film as busy.** Create a file of 240 GB, store a film of 70 MB/s with tracks of 250 and 16 kB/s, remove the 240 GB, and reserve 100ms. With nothing playing, `play` is refused as busy, needing 561,731µs. Waiting never helps, and the film isn't moved to the faster room that's now free.
4. **One volume's `Playback` controls another's.** Start a playback on each of volumes a and b. Calling `b.stop` with a's returns true, and stops b's gallery.
5. **A very large `upload_buffer` ends the program.** With `Int.max_value()`, creating a file of 200 GB stops with "The program ran out of memory", and every gallery with it.

### What else was tried
All of it was done from a separate project that added the package, and found nothing.
- Nine reserves from 0 to 500ms, including the exact fit of 103,825µs and a microsecond more. Admissions, promises and `needed` agree with the ticket's rule.
- 2,050 random disks, with down to one sector a track, no seek time, rounds from 1ms to 1s, upload buffers from a byte, and rates from a byte a second. Each had exactly the advised reserve, up to 12 loops and up to 4 uploads. Every round wrote something, kept to its times and handed each loop the right bytes. All 7,683 uploads played back as they were sent.
- The smallest and largest sizes, rates and positions, an empty name, names with an accent and a newline, and a film as its own track.
- 40,000 small files that upload at once, and then 1,000 more after half are removed. That took under 4 seconds.

### What's called proved
Each sentence of that part of README.md was read against its claims. One said too much: no claim ties the zone that a file's run is timed by to the data sheet's zones. In a scratch copy where every zone of the free space started at track 0, all 339 claims were still proved, and a test in playback.tests failed. README.md now calls that only tested, along with how fast an upload goes.
