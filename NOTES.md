# Notes

## Open questions about the spec
None.

## Rules that must always hold
1. Once my playback is admitted, it never runs dry while the disk keeps to its stated timing, across any number of laps. It only waits while it's paused, and for one round after a start or a jump. If my file plays at least a byte a round, I'm never handed an empty block.
2. I get a film together with every accessibility track that I asked for, or I get none of them. After any series of controls, they're all at the same position.
3. An upload never takes time that the round has promised to playback, including a paused playback's and a finished track's, whatever the upload reserve is and however late it's raised.
4. What I play is exactly what was sent to that file's own upload for that position, whatever else is stored, canceled, replaced or removed.
5. A stream's buffer holds no more than two rounds of its data, each rounded up to a sector.
6. A file is stored in runs long enough that a round reads it with one seek, and a demanding file gets the outermost room that's free.
7. If my files are ready and my starting position is good, I'm refused only when the calculated worst case, plus the upload reserve, doesn't fit in a round. Once I'm admitted, no control is refused for lack of disk time.
8. Nothing that I do with my playback's controls changes what another running playback is handed, or when.
9. No refusal changes anything.
10. With a large enough reserve, my upload keeps moving, however many galleries ask to play. A reserve that's raised late is accepted. Only playbacks that were admitted before then can hold any of its time, which goes to uploads as they end.
11. A program that uses the package as README.md shows can be released.

## Other rules
- A file's size and rate are fixed when it's created, and it has at least one byte. A name is any text, and is compared exactly.
- Every block of a file takes the same room on the disk, including a short last one. That's at least a sector, so in rounds of 500ms, 100 kB of captions at 20 bytes a second take 5.12 MB.
- A round that plays no whole number of bytes is rounded so that the stream is less than a byte ahead.
- A file that's slower than a byte a round lasts for its size over its rate, rounded up to whole rounds, so some of its blocks are empty.
- A playback's length is its longest file's, at a round for each block. Its position is the time at which its next blocks start, and a file that has ended by then is handed nothing.
- A position below zero, or at or past the length, is a bad position.
- `play` reports a missing or unfinished file first, then a bad position, then a busy disk. `jump` reports an ended playback before a bad position.
- Each file's last block is marked as last on every lap.
- Pausing a paused playback, or resuming a running one, changes nothing.
- A jump costs its round of buffering even if the playback is already there, and leaves a paused playback paused. The last jump before a round counts.
- A round's deliveries come in no particular order.
- Uploads are the only background copying. They're a queue, and the first one that writes anything in a round goes to the back. So no turn is spent on a file that has no bytes waiting, or on a round that has no time left over.
- A removed file's memory is free for the next file, wherever that goes. It's kept in pages of 4 KiB, so a page that it shares with another file is freed with that one.
- A `Duration` holds at most 36,000 years, so that's the longest position or length that can be given or reported.
