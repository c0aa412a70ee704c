# Notes

## Open questions about the spec
- **May uploads use promised time that playback turned out not to need?** The spec says that copying "never takes time that a round has promised", so they don't. They get the round less the whole promise, and so they wait while playback has booked nearly all of it.
- **Is "background copying" anything besides staff uploads?** It's taken to mean uploads. There's no copy from one file to another.
- **Must files outlast the program?** The disk is simulated and the spec names no restart, so its sectors and the list of files are kept in memory only.
- **How small is a "small" buffer, and which files are "demanding"?** Two rounds of the stream's data, and files of 500,000 bytes a second or more. The round and that rate are both settings.
- **Should some of each round be kept for uploads?** None is, so they can wait for as long as the galleries stay full. Keeping some would admit fewer playbacks.
- **Should a stream give up its share a round sooner?** It keeps it while its last block plays, though it has nothing left to read. So on a full disk, a looped film can't start again without a gap. The alternative is to free the share after the last read.
- **Should a demanding file push a less demanding one inward?** Files get their places as they come, and slow ones go to the slowest tracks. So a film and its tracks can each be stored, and still never fit in a round together. The alternative is to move files, or to declare a film's tracks with it.
- **Do very slow files, such as captions, need to be compact?** Each round of a file takes at least a sector, so 100 kB at 20 bytes a second takes 5 MB. The alternative is blocks that last for several rounds.
- **Will a program have several volumes?** The spec has one disk, so each volume numbers its playbacks from 0. Given another volume's `Playback`, `stop` ends its own film of that number. The alternative is for the caller to name each volume.
- **Should `upload_buffer` have a ceiling?** It has none, so with one that's larger than memory, `create` of a file that large ends the program. The alternative is to refuse the setting.

## Rules that must always hold
1. Once my playback is admitted, it never runs dry while the disk keeps to its stated timing.
2. I get a film together with every accessibility track that I asked for, in step, or I get none of them and nothing changes.
3. An upload never takes time that the round has promised to playback.
4. What I play is exactly what was uploaded, whatever else is stored or removed.
5. A stream's buffer holds no more than two rounds of its data, each rounded up to a sector.
6. A file is stored in runs long enough that a round reads it with one seek, and a demanding file gets the outermost room that's free.
7. If my files are ready, I'm refused only when the calculated worst case doesn't fit in a round.

## Other rules
- A file's size and rate are fixed when it's created, and it has at least one byte. A name is any text, and is compared exactly.
- A file is never put in a zone that couldn't feed it when it plays alone, even if that's the only room left. Files are never moved, and every block takes the same room on the disk, including a short last one.
- A file can't play until all of it is on the disk, or be removed while it plays.
- A playback starts at the beginning and can't pause. Each of its files keeps its share of the round until its own last block has played.
- A round that plays no whole number of bytes is rounded so that the stream is less than a byte ahead. A file slower than a byte a round gets some empty deliveries.
- A round's deliveries come in no particular order.
- Uploads are a queue, and the first one that writes anything in a round goes to the back. So no turn is spent on a file that has no bytes waiting, or on a round that has no time left over.
- So that the arithmetic fits in 64 bits, a disk has at most 512 TiB in 512-byte sectors, each of its times is at most a second, and a round is from 1ms to an hour. No zone may have longer tracks than the one outside it.
- A volume lasts for 2^56 playbacks and 146,000 years of simulated time. Past either, the call panics.
