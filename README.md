# Sensor reading digest server

A TCP server that tells you percentiles of weather stations' integer readings without storing the
readings. It keeps a q-digest for each station, and merges them to answer for a region.

    stet build
    tmp/main --listen 127.0.0.1:9000

| Option | Default | |
|-|-|-|
| `--bits N` | 16 | Readings are from 0 to 2^N - 1. N is at most 32 |
| `-k N` | 1000 | The compression factor, from 1 to 100,000. A digest has at most 4 × k nodes |
| `--data DIR` | none | The folder to keep everything in, which is created if it's missing |

Then, in bash:

    exec 3<>/dev/tcp/127.0.0.1/9000
    printf '%s\n' 'add coast/pier 120 95 143' 'add coast/cape 180 120' \
      'rank coast 120' 'quantile coast 0.8' 'digest coast/cape' >&3
    head -n 5 <&3

prints

    ok 3
    ok 2
    rank 3 within 0 total 5
    quantile 143 within 0 total 5
    digest total 2 nodes 120-120:1 180-180:1

Without `--data`, the digests are only in memory. There's no sign-in, so listen only where you trust
the callers. Any caller can drop or move a station, and neither a drop nor a merge can be undone.

## The protocol
Each request is one line, and gets one line in reply. A client may send more without waiting, but
has to read its replies as it goes. An add that it has no reply to may or may not have been counted,
and one that it sends again counts twice, unless it's numbered. A station is named `REGION/STATION`,
and exists from its first reading until it's dropped or moved.
Each part is 1 to 64 of `a-z`, `0-9`, `-` and `_`. A TARGET is a station or a region.

| Request | Reply | |
|-|-|-|
| `add REGION/STATION READING…` | `ok N` | Adds all of the readings or none. The station now has N |
| `add REGION/STATION #S READING…` | `ok N` or `seen next X total N` | An add that counts at most once. See "Resending" |
| `rank TARGET VALUE` | `rank R within E total N` | R ± E of the N readings are at or below VALUE |
| `quantile TARGET Q` | `quantile V within E total N` | V is the reading at place Q × N, rounded up, in sorted order, give or take E places. If E isn't 0, it may lie between two readings. Q is from 0 to 1, with up to nine decimal places |
| `digest TARGET` | `digest total N nodes LOW-HIGH:COUNT…` | The digest's nodes, each before its children |
| `drop REGION/STATION` | `dropped N` | Removes the station and its N readings, and frees its place and its memory. N is 0 for a name that a move left with only a number. A region can't be dropped |
| `move FROM TO` | `moved N total M` | Gives the N readings of station FROM to another station, TO, which now has M. See "Moving" |
| `stations` | `stations C REGION/STATION:N…` | The C stations with their totals, by region and then by name, each in byte order |

E is the digest's error bound, ⌈bits × ⌊N/k⌋ / 2⌉. It counts readings, and isn't in their unit. It's
0 below k readings, and with the defaults at most 0.8% of N. Fewer bits or a higher k make it
smaller.

| Refusal | Why |
|-|-|
| `error out-of-range` | A reading is outside the range |
| `error unknown` | The target, or a move's FROM, has no readings. For a drop, the name has none and expects #1 |
| `error full` | The server has 10,000 stations and this adds a new one, or it's short of memory for this request. If it has no room for the connection itself, it closes that too |
| `error gap next X` | A numbered add's S is above X, the number that its station expects |
| `error storage` | The disk refused an add, a drop or a move, and nothing changed. Any request may get this while the server can't tell whether an earlier change was saved |
| `error bad-request` | The line isn't a request. The connection is closed |
| `error too-long` | The line is over 16,384 bytes. The connection is closed |

## Resending
A station numbers its adds from 1, and keeps each line until it gets `ok` or `seen`. After a broken
connection, it reconnects and sends them again from the first that has no reply:

    add coast/pier #1 120 95    ok 2
    add coast/pier #2 143       (counted, but the connection breaks before the reply)
    add coast/pier #3 60        (never arrives)

    add coast/pier #2 143       seen next 3 total 3
    add coast/pier #3 60        ok 4

`seen` means that a line with that number was counted. Its readings aren't compared, so never use a
number for two different lines that may both be accepted. A refused line doesn't use up its number,
so the lines behind it get `error gap next X` until line X is sent again, mended if need be. `seen`
and `gap` change nothing, and come before the other refusals. An add with no number leaves X alone,
and a drop sets it back to 1.

## Moving
`move` mends a station's name, or puts it in another region. If TO had no readings, it gets FROM's
digest as it is. Otherwise the two are merged, with the usual bound for M readings. Both regions'
answers follow at once. FROM is no longer listed and frees its place, so a move to a new name works
with 10,000 stations. Later readings for FROM don't go to TO. A region in place of either name, or
the same name twice, is a bad request.

Only the readings move, and each name keeps its own X:

    add coast/peir #1 120 95      ok 2
    move coast/peir coast/pier    moved 2 total 2
    add coast/peir #1 120 95      seen next 2 total 0
    add coast/pier #1 143         ok 3

So have a station finish resending under its old name, and then number its lines from the new name's
X. To set the old name's X back to 1 and free its memory, drop it. That leaves the moved readings
alone:

    drop coast/peir               dropped 0
    add coast/peir #1 7           ok 1

**Let the old device finish first.** A line that it sends again after that drop can count again.

## Keeping the data
With `--data`, `ok`, `dropped` and `moved` are sent once the change would survive a kill or a power
cut, and other replies wait for the changes that they could show. If the server can't tell whether a
change was saved, it closes that connection with no reply. On a full disk it refuses adds, drops and
moves until there's room, and answers the rest.

**A server that starts on a full disk** answers in the same way, with two limits:
- If it had crashed, or the disk was full when it stopped, it needs room for a second copy of the
  folder. Once there is, changes may still be refused for up to about half a minute.
- One series of failures can lose a change that a reply has shown, even a line that got `seen`: its
  sync fails, the server is killed before it has cut that change off the log, the next one starts
  with no room to copy the log, and then the power fails.

It says that it's listening once the folder is loaded. It exits with 2 if the folder was made with
other bits or another k, and with 1 if it's damaged, unusable, too large for the memory limit or in
use by another server.

**To back up a server,** stop it with SIGTERM, wait for it to exit, and pack the whole folder:

    kill "$pid" && wait "$pid"    # in the shell that started it
    tar -cf data-backup.new -C data . && sync data-backup.new &&
      mv data-backup.new data-backup.tar && sync .

data-backup.tar is only replaced once the new backup is whole, so that needs room for both. To keep
an older one too, give it another name first.

**To restore,** stop the server, unpack the backup, put it in the folder's place, and start with the
same bits and k. The folder is only removed once the whole backup has been unpacked:

    kill "$pid" && wait "$pid"
    rm -rf data-restored && mkdir data-restored && tar -xf data-backup.tar -C data-restored &&
      sync data-restored/* data-restored && rm -rf data && mv data-restored data && sync .

Stations then get `error gap` if they've sent numbered lines since the backup.

**Some damage looks like a last write that a crash cut short,** which is dropped without an error.
If the server wasn't stopped cleanly, that's any damage to the changes of its last sync, and a log
that has lost its end, however much. A broken record that it drops is logged, and kept in
digests.torn. After a clean stop both are noticed, as long as digests.end is there. An older copy of
the folder can't be told from the latest, nor an empty folder from a new one.

**Speed,** as measured on four cores with a virtual disk that syncs in about 0.2 ms, for lines of 10
readings:

| Connections | Lines a second, in all |
|-|-|
| 1 | 8,000 |
| 8 | 27,000 |
| 64 | 33,000 |

A connection waits for a sync after each of its lines, and connections share their syncs. So on a
disk that takes 5 ms, expect up to 200 lines a second for each.

**Size.** The folder has a checkpoint of the digests, and a log of the changes since. A new
checkpoint replaces both once the log has grown by 1 MB or by the checkpoint's size, if that's more,
or once more has been dropped or moved than is left. Other requests wait while it's written. That,
and a start after a crash, need room for a second copy. A folder from an older server still loads,
but an older server may take a newer folder for a damaged one.

## Sizing a server
With the defaults, **set the memory limit to 1 MB for each station, and 24 MB more:**

    STET_MEMORY=1024M tmp/main --listen 127.0.0.1:9000    # for 1,000 stations

That's enough whatever their readings are, and for a connection from each. Without `STET_MEMORY`,
the limit is the container's or the machine's memory. Adds stop at about 70% of it, less the room to
merge a region, so it has to be well above what the stations take.

A station with many thousands of readings usually takes about 130 KB, but it's far larger on the way
there, since nothing is compressed below k readings. With 999 random readings it takes 450 KB, and
the largest digest, which a move can make, takes 570 KB. Stations that start together are large
together.

Each cell has the usual figure, and then the worst that was measured, on four cores:

| Stations | Limit to set | Memory used | Folder | Start after a kill | A region of them all, queried |
|-|-|-|-|-|-|
| 100 | `STET_MEMORY=124M` | 20 MB, 65 MB | 2 MB, 25 MB | 1 s, 4 s | 20 ms, 0.1 s |
| 1,000 | `STET_MEMORY=1024M` | 140 MB, 570 MB | 16 MB, 240 MB | 2 s, 22 s | 0.2 s, 1 s |
| 10,000 | `STET_MEMORY=10024M` | 1,300 MB, 5,600 MB | 150 MB, 1,900 MB | 13 s, 110 s | 3 s, 10 s |

The worst is for the largest digests, with a log that's due for a checkpoint. The folder's figure
includes the copies that a checkpoint and a start make for a moment. A larger k or more bits take
more. Each name that a move has left with only a number takes 100 to 300 bytes, until it's dropped.

Near its limit, a server may hold its requests for a second or two after a query or a move, and for
3.5 s at most, while the memory that it used comes back.

## What's proved
Of every digest, after every insert and merge:
- Its counts add up to the number of readings that it has absorbed.
- Each node other than the root has a count of 0, or else it, its parent and its sibling together
  exceed ⌊n/k⌋.
- It has at most 4 × k nodes, and its tree stores nothing but them and the paths to them.
- Turning it into bytes and back gives the same nodes, total, and lowest and highest reading. Any
  other bytes are refused, or give a digest that keeps these rules.

Of every reply that's worked out by the owner, the one task that holds the digests:
- An add is accepted unless its number is out of turn, a reading is out of range, there are too many
  stations or memory is short. It then gives its station exactly its readings, and leaves the
  others' alone.
- A number below the one that its station expects gets `seen`, and one above it gets `gap`, even if
  memory is short. Both have the true figures, and change nothing.
- A numbered add counts at most once until its name is dropped. After that it can count again, even
  if its readings were moved and still count under another name.
- `seen` is only said of a number that has been counted under that name.
- A drop removes its station, frees its place and says how many readings it had. Its region's total
  falls by just that, and its name expects #1, even if a move had emptied it. Every other name's
  digest and number are as they were. Only a name that has no readings and expects #1 is refused.
- A move gives TO exactly FROM's readings, says how many and TO's new total, and frees FROM's place.
  If TO had none, it gets FROM's digest unchanged. A move is only refused if FROM has no readings or
  memory is short.
- A move loses no reading, and each region's total changes by just what left it or came to it. Every
  other station's digest is as it was, and so is every name's next number.
- Unless memory is short, `stations` lists exactly the stations that have readings, in order, each
  once and with its true total.
- A refused request changes nothing, and nor does a query or a list.
- A query about a station or a region with readings is answered unless memory is short, and has the
  exact total. A region's is the sum of its stations'.
- While memory is short for a request, no region is merged and no nodes or stations are listed for
  it.
- A drop is never refused for memory, and nor are a station's ranks and quantiles. A region is only
  merged, or a station moved, once the runtime has found the room that's kept for merging.
- A rank is off by at most E readings, and a quantile by at most E places in sorted order, which
  may be far in value. E is ⌈bits × ⌊N/k⌋ / 2⌉.
- A rank below the lowest reading, or at or above the highest, is exact. A quantile is never outside
  them, and quantiles 0 and 1 are exactly them.
- The nodes that `digest` lists have ranges that come from halving the whole range, in order and
  with no repeats. Their counts are positive and add up to the total, and those within any range
  never exceed the readings in it. As listed, they keep the ⌊n/k⌋ rule and number at most 4 × k.
  Only a node for a single value can count more than ⌊n/k⌋.

On the way between a client and the digests:
- A connection passes the owner just what the parser made of each whole line, and only once. It
  queues that request's reply before it reads another line, or else it ends.
- A connection answers `error bad-request` only if the parser rejected the line.
- The owner gives each change, and nothing else, to the journal (the code that saves it) before
  making it. If the journal refuses, the reply is `error storage` and the change isn't made.
  Otherwise each request is applied once. Once the digests are loaded, nothing else changes them.
- The owner's reply is passed on unchanged, but only after the journal has said that everything is
  saved. If it can't say so, an accepted add, drop or move gets no reply, and the rest get
  `error storage`.

These rules share some limits:
- **Other refusals.** Even where a rule says that a request is accepted or answered, it can get
  `error storage` if the disk is full or failing, or `error full` if there's no room for its
  connection. That includes a drop.
- **Memory.** Deciding that memory is short is only tested. So it isn't proved that a server with
  room accepts an add or a move, or that one never runs out.
- **Restarts.** The rules are proved within one run of the server. That a restart brings back the
  same digests and numbers is only tested. So across a restart, it's only tested that answers stay
  within their bound, that a line counts once, that a dropped name starts from #1, and that a move
  is whole or absent.
- **The code around them.** The proofs don't cover reading the options, parsing a line, writing a
  reply as text or the journal, nor Stet's mailbox and listener libraries.
- **Requests that don't finish.** The rules are about those that do. An overflow, which would take
  over 10^17 readings, is checked for at run time.

## What's only tested
- Reading the options, parsing a line, and writing a reply as text.
- That the mailbox carries each request and reply, so that racing adds, drops, moves, lists and
  queries of every kind answer as if in one order, even when callers give up partway.
- That the journal keeps what it confirms and nothing that it refuses, through kills, power cuts, a
  full disk and failed syncs, even during a checkpoint. So that a line counts once across restarts,
  and a move is whole or absent after a crash.
- That a checkpoint and the log bring back every station in order, and every name's next number, so
  that replies are the very same. That a folder from before `move` loads.
- Refusing a folder and leaving it as it was, the folder's size, the time to start, and that a full
  server starts again.
- That the commands above back up and restore a folder, even after some that were cut short.
- That after a drop, a region's estimates are the very same as if the station had never been added.
- Telling when memory is short, and leaving room to merge a region. That room comes from the proved
  size of a tree, and a measured size for each of its branches.
- That the limits in "Sizing a server" are enough for 100 and 1,000 stations, and that the names
  that moves leave behind don't stop adds.
- That a query gets no later request refused, and that a wait for memory is short.
- That a drop frees its memory, that a full server has room to list its stations, and that a move
  fits in the room that was found for it.
- How long a region's query takes, and that a reply isn't held up by a series of slow requests.
- Timeouts, shutdown, running out of room for connections, and 200 stations streaming at once.

## How it's built
src/tree.stet has the nodes and their compression, and digest.stet the q-digest over them.
stations.stet answers a request from all the digests, and owner.stet is the one task that holds
them. talk.stet handles a connection, using protocol.stet to read and write its lines.
memory.stet decides which requests there's room for.

journal.stet writes each change to Stet's write-ahead log, in the format of record.stet. folder.stet
loads that log and makes its checkpoints.

To see what's proved of a reply, start at the claims on `Stations.answer`. listing.stet has their
terms for a list of nodes, and tree_lemmas.stet the proofs that lead there from the tree.
witness.stet shows that a loaded digest keeps a digest's claims.

With the defaults, a reading takes about 1 µs to add. A region's query merges its stations afresh
while other requests wait, and "Sizing a server" has its times. With other options too, it takes
about as long as adding the readings did, or less. With 10,000 stations, a list takes about 15 ms, a
drop under 1 ms and a move about 1 ms. A very large digest takes longer, such as 0.1 s to merge
50,000 readings with 32 bits and the largest k.
