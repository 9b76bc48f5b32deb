# Reviews

## 2027-01-07, of c32d829 (after `move`)
**No bug found.** All of this was tried on the built server:
- About 99,000 random requests of every kind, with 0 to 32 bits and k from 1 to 100,000, through
  kills and clean stops. Each reply fitted the exact readings, and was the same as from a server
  that never stopped. Odd numbers, spaces, line endings and names, and the longest lines.
- Six stations resending while two clients moved them and one listed, through 40 kills and stops.
  No reading was lost or counted twice, and no total dipped.
- 10,000 connections at once. 10,000 stations with 25 million readings, and moving 9,900 of them to
  another region. Merging two stations of 600,000 readings, with 32 bits and the largest k.
- Filling 16 to 256 MB of memory, then dropping, moving, refilling and restarting under that limit.
  Long lines and unread replies on a nearly full server.
- Writes that fail with no space or a size limit, and syncs that fail. Each file of the folder
  removed, emptied, cut, changed or linked. A folder that's linked, renamed in use or opened twice.
  Signals during a start. Real power cuts weren't tried.

### Gaps for the owner to decide
README.md or NOTES.md allows each of these, but they could hurt a user. The worst is first.

1. **After a move, a new device under the old name loses its first lines.** `add c/a #1 10`,
   `add c/a #2 20` and `move c/a h/a` leave c/a unlisted, and `drop c/a` gets `error unknown`. A new
   device's `add c/a #1 500` and `add c/a #2 600` then get `seen next 3 total 0`, so it discards
   them. After a week of streaming, that would be a week's worth of lines. The same happens to a
   renamed device that starts from #1 under a TO that has had numbered lines. If it goes on with its
   own numbers instead, as in `add h/a #3 30`, it gets `error gap next 1`.
2. **README.md's way to reset the old name lets a line count twice.** After `add x/a #1 5`,
   `move x/a x/b`, `add x/a 0` and `drop x/a`, a resent `add x/a #1 5` gets `ok 1`, and `digest x`
   shows `5-5:2`. So the device has to finish resending first. And with 10,000 stations the reset
   can't be done without freeing a place, since its add gets `error full`.
3. **A log that loses its end after a kill is served as if it were whole.** With digests.0 cut in
   half, the server started with 50 of 100 confirmed readings, and a confirmed move was undone. Its
   only sign was a logged line about removing 3 bytes.
4. **A station that sends and hangs up without reading loses lines.** Of 1,000 adds, 169 counted.
5. **Queries of a large region hold up everyone.** With 10,000 stations each took about 1.8 s. With
   25 clients asking at once, an add sent among the first waited 7 s, and the last query 46 s.
6. **Connections can run out long before stations do, and lock an operator out.** A 1 GB limit has
   room for 2,048 connections, and 64 MB for 128. Idle stations keep theirs, and once all were
   taken, a new connection's `drop` got `error full`. README.md doesn't give these figures.
7. **The numbers that moves leave behind can stop all moves, and can't be listed.** Under 16 MB,
   after about 32,000 numbered names were moved away and every station was dropped, `add r/a 1`
   worked but `move r/a r/b` got `error full`.
8. **A start can take more time or memory than expected.** 10,000 stations that were killed after
   50 s of adds at full speed took 29 s to start from 237 MB, where README.md measured 10 to 13 s and
   150 MB. Replaying a merge of 50,000 readings (32 bits, largest k) under a lowered limit of 112 MB
   peaked at 115 MB, which a hard limit would have killed.

## 2027-01-07, of 9131c6d (the same code, where the first review didn't look)
**No bug found.** All of this was tried on the built server:
- 860 runs with a kill or a disk error at a chosen read, write, sync or truncation, during a start,
  a move or a checkpoint, some with the cleanup failing too. A move's record cut short at each byte.
  Each restart had every confirmed change and no refused one. Real power cuts weren't tried.
- A folder made by the real build from before `move`, and that build on a newer folder. A folder
  that's copied, hard-linked, removed, emptied or overwritten with a backup while in use. Odd paths.
- 168 mixes of bits, k, readings and memory limit (16 to 256 MB), up to a full server, each killed,
  stopped and restarted. Dropping stations whose readings had arrived interleaved. One station with
  an 11 MB checkpoint. 100 clients asking for a large digest at once, during adds.
- SIGTERM with 400,000 lines on their way: just the lines that got `ok` were counted. A bad line in
  the middle of a stream, a pause of 65 s while busy, closed or full standard output, and names that
  look like HTTP or like requests.

### More gaps for the owner to decide
The first review's eight still stand. The worst of these is first.

1. **README.md's backup commands only work once.** The second `cp -a data data-backup` copies into
   data-backup/data, and leaves the first backup on top. I sent `add r/a 1`, backed up, sent
   `add r/a 2`, backed up again and restored as README.md says. The server started with no warning,
   and `digest r/a` got `digest total 1 nodes 1-1:1`. Each backup needs a new name.
2. **With little memory, a region's query can get adds refused before the server is full.** Under
   32 MB with `-k 100000`, three stations hold 198,000 random readings. With 150,000 in two of them,
   `add q/a 5` got `error full` for about 0.7 s after each `quantile r 0.5`. Asking that once a
   second had 85 of 200 adds refused, against none without it, so a station that doesn't resend
   loses them. Once the server was full, `digest` and the next region's query were refused for up to
   a second in the same way. NOTES.md mentions neither. I didn't see adds refused like this with the
   defaults under 64 MB, or with `-k 100000` under 128 MB, at 95% full.
3. **README.md's sizes and times for the defaults aren't the worst case.** A digest is far larger
   just below k readings. 10,000 stations of 999 random readings took 4.5 GB of memory and a 500 MB
   folder, where README.md's figures give 1.3 GB and 150 MB. Their region's query took 8 s, against
   "up to 3 s". With twelve such queries waiting, adds waited 93 s.
