# Notes

## Open questions about the spec
None.

## Rules that must always hold
1. Once my playback is admitted, it never runs dry while the disk keeps to its stated timing, across any number of laps. It only waits while it's paused, and for one round after a start or a jump.
2. I get a film together with every accessibility track that I asked for, in step, or I get none of them and nothing changes. After any series of controls, they're all at the same position.
3. An upload never takes time that the round has promised to playback, including a paused playback's and a finished track's, whatever the upload reserve is.
4. What I play is exactly what was uploaded for that position, whatever else is stored or removed.
5. A stream's buffer holds no more than two rounds of its data, each rounded up to a sector.
6. A file is stored in runs long enough that a round reads it with one seek, and a demanding file gets the outermost room that's free.
7. If my files are ready and my starting position is good, I'm refused only when the calculated worst case, plus the upload reserve, doesn't fit in a round. Once I'm admitted, no control is refused for lack of disk time.
8. Nothing that I do with my playback's controls changes what another running playback is handed, or when.
9. No refusal changes anything.
10. With a large enough reserve, my upload keeps moving, however many galleries ask to play. Only playbacks that were admitted before the reserve was raised can hold any of its time. A reserve that's raised late is accepted, stops no playback, and goes to uploads as playbacks end.
11. With a reserve of zero, every answer is the one that a volume without a reserve would give.
12. A program that uses the package as README.md shows can be released.
13. A file plays only bytes that were sent to its own upload, whatever is canceled or replaced.
14. If my file plays at least a byte a round, I'm never handed an empty block.

## Other rules
- The disk and its list of files are in memory only, and don't outlast the program.
- A file's size and rate are fixed when it's created, and it has at least one byte. A name is any text, and is compared exactly.
- A file is never put in a zone that couldn't feed it when it plays alone, even if that's the only room left. Files are never moved, so a film and its tracks can each be stored, and still never fit in a round together.
- Every block of a file takes the same room on the disk, including a short last one. That's at least a sector, so 100 kB of captions at 20 bytes a second take 5 MB.
- A file can't play until all of it is on the disk.
- Every file keeps its share of the round, and can't be removed, until the whole playback ends or is stopped. That includes a pause, the playback's last round, and a short track that has finished.
- A file ends with the block that holds its last byte, and its length and its room count none after that. But one that's slower than a byte a round lasts for its size over its rate, rounded up to whole rounds.
- A playback's length is its longest file's, at a round for each block. Its position is the time at which its next blocks start, and a file that has ended by then is handed nothing.
- A position that's asked for is rounded down to a whole round. One below zero, or at or past the length, is a bad position.
- `play` reports a missing or unfinished file first, then a bad position, then a busy disk.
- A lap starts in the round straight after the longest file's last block, and each file's last block is marked as last on every lap. With looping off, a playback ends when it next reaches its end.
- A pause holds from the next round, and so does resuming. Pausing a paused playback, or resuming a running one, changes nothing.
- A jump changes the position at once, and costs a round of buffering, even to where the playback already is. The last jump before a round counts. A paused playback stays paused, and does any buffering that it owes meanwhile.
- A playback that has ended or been stopped has no position, and each control is refused as ended, even a jump to a bad position.
- Each volume numbers its playbacks from 0. Given another volume's `Playback`, a call acts on its own playback of that number.
- Each volume numbers its uploads too. Another volume's `UploadId` is refused as canceled, unless this one has a file of the same name and number, which then takes the bytes.
- A round that plays no whole number of bytes is rounded so that the stream is less than a byte ahead. A file slower than a byte a round gets some empty deliveries.
- A round's deliveries come in no particular order.
- Uploads are the only background copying. They have all the time that isn't promised, and a write only starts if it's sure to finish in that time. So with too small a reserve, they wait for as long as playback has booked nearly all of the round.
- The upload reserve starts at zero, and can be from zero to a whole round. Any other is refused as a bad reserve. A change counts for the next round and the very next `play`.
- The reserve is kept whether or not an upload is waiting, and an exact fit is admitted. A busy refusal's `needed` includes the reserve, and the promise that's reported doesn't.
- The reserve has no effect on which files can be created, or where they go. So a file can be stored, and be unable to play until the reserve is lowered.
- An upload's memory grows with the bytes that it has taken and their padding, up to `upload_buffer`, which has no ceiling. That includes bytes that are already on the disk, and it's freed when the file is ready or removed.
- A removed file's memory is free for the next file, wherever that goes. It's kept in pages of 4 KiB, so a page that it shares with another file is freed with that one.
- Uploads are a queue, and the first one that writes anything in a round goes to the back. So no turn is spent on a file that has no bytes waiting, or on a round that has no time left over.
- So that the arithmetic fits in 64 bits, a disk has at most 512 TiB in 512-byte sectors, each of its times is at most a second, and a round is from 1ms to an hour. No zone may have longer tracks than the one outside it.
- A volume lasts for 2^56 playbacks, 2^56 created files and 146,000 years of simulated time. Past any of those, the call panics.
- A `Duration` holds at most 36,000 years, so that's the longest position or length that can be given or reported.
