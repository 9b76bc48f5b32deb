# Sensor reading digest server

This TCP server tells you percentiles of weather stations' readings, such as wind gusts, without
storing every reading. Stations send it integers, and you ask about one station or a whole region.

- A **rank** is how many readings are at or below a value.
- A **quantile** is the value that a given fraction of the readings are at or below. Quantile 0.5 is
  the median, and quantile 0.95 is the 95th percentile.
- A **digest** is the small summary that the server keeps of each station's readings. It's a
  q-digest: a set of **nodes**, each of which counts the readings in a range of values. Rare values
  are compressed into wider ranges, so an answer is an estimate, and comes with its error bound.

## Running it
Build the server and start it:

    stet build
    tmp/main --listen 127.0.0.1:9000

Then, in bash in another terminal, send readings for two stations in the region `coast`, and ask
about them:

    exec 3<>/dev/tcp/127.0.0.1/9000
    printf '%s\n' 'add coast/pier 120 95 143' 'add coast/cape 180 120' \
      'rank coast 120' 'quantile coast 0.8' 'digest coast/cape' >&3
    head -n 5 <&3

The server replies:

    ok 3
    ok 2
    rank 3 within 0 total 5
    quantile 143 within 0 total 5
    digest total 2 nodes 120-120:1 180-180:1

So three of the region's five readings are at or below 120, and 80% are at or below 143.

| Option | Default | Meaning |
|-|-|-|
| `--bits N` | 16 | Readings are from 0 to 2^N - 1. N is at most 32. |
| `-k N` | 1000 | The compression factor is from 1 to 100,000. A higher one makes digests larger and more accurate. |
| `--data DIR` | none | Everything is saved in this folder, which is created if it's missing. Without it, the digests are only in memory. |

There's no sign-in, so listen only where you trust the callers. Any of them can drop or move a
station, and neither a drop nor a merge can be undone.

## Requests
Each request is one line, and gets one line in reply. A client may send more without waiting, but
has to read its replies as it goes. A station is named `REGION/STATION`, where each part is 1 to 64
of `a-z`, `0-9`, `-` and `_`. It exists from its first reading until it's dropped or moved. A TARGET
is a station or a region.

| Request | Reply | Meaning |
|-|-|-|
| `add REGION/STATION READING…` | `ok N` | All of the readings were added, and the station now has N. |
| `add REGION/STATION #S READING…` | `ok N` or `seen next X total N` | This add is numbered, so it counts at most once. |
| `rank TARGET VALUE` | `rank R within E total N` | R ± E of the N readings are at or below VALUE. |
| `quantile TARGET Q` | `quantile V within E total N` | V is at place Q × N, rounded up, in sorted order, give or take E places. If E isn't 0, it may lie between two readings. Q is from 0 to 1, with up to nine decimal places. |
| `digest TARGET` | `digest total N nodes LOW-HIGH:COUNT…` | These are the digest's nodes, each before those inside its range. |
| `stations` | `stations C REGION/STATION:N…` | These are the C stations and their totals, by region and then by name, in byte order. |
| `drop REGION/STATION` | `dropped N` | The station and its N readings are gone. A region can't be dropped. |
| `move FROM TO` | `moved N total M` | The N readings of station FROM now belong to station TO, which has M. |

The error bound E is ⌈bits × ⌊N/k⌋ / 2⌉. It counts readings, and isn't in their unit. It's 0 below k
readings, and with the defaults it's at most 0.8% of N.

| Refusal | Reason |
|-|-|
| `error out-of-range` | A reading is outside the range. |
| `error unknown` | The target, or a move's FROM, has no readings, or there's nothing to drop. |
| `error gap next X` | A numbered add is ahead of X, the number that its station expects. |
| `error full` | The add would make more than 10,000 stations, or there's no room for the request or its connection. |
| `error storage` | The disk refused a change. Any request may get this while an earlier change may not have been saved. |
| `error bad-request` | The line isn't a request. The connection is closed. |
| `error too-long` | The line is over 16,384 bytes. The connection is closed. |

### Resending
An add that got no reply may or may not have been counted, and sending it again could count it
twice. To be safe, a station numbers its adds from 1, and keeps each until it gets `ok` or `seen`.
After a broken connection, it sends them again from the first that has no reply:

    add coast/pier #1 120 95    ok 2
    add coast/pier #2 143       (counted, but the connection breaks before the reply)
    add coast/pier #3 60        (never arrives)

    add coast/pier #2 143       seen next 3 total 3
    add coast/pier #3 60        ok 4

`seen` means that a line with that number was counted. Its readings aren't compared, so never use a
number for two different lines that may both be accepted. A refused line doesn't use up its number,
so the lines behind it get `error gap` until it's sent again, mended if need be.

### Moving
A move mends a station's name, or puts it in another region. If TO already has readings, the two
digests are merged. Later readings for FROM don't go to TO.

Each name keeps its own next number. So if FROM has sent numbered adds, it stays behind as a
**vacated name**, which has a number but no readings, and isn't a station. Dropping it frees its
memory and sets its number back to 1:

    add coast/peir #1 120 95      ok 2
    move coast/peir coast/pier    moved 2 total 2
    add coast/peir #1 120 95      seen next 2 total 0
    add coast/pier #1 143         ok 3
    drop coast/peir               dropped 0
    add coast/peir #1 7           ok 1

Let a station finish resending under its old name before you drop that name, or a line can count
twice. Then have it go on from the new name's number.

## What's proved
Stet's compiler proves these rules for every input, within one run of the server.

**Digests**
- A digest's counts add up to the number of readings that it has absorbed, N.
- A node other than the root is only kept if it, its parent and its sibling together exceed ⌊N/k⌋.
  So a digest has at most 4 × k nodes.
- A digest that's turned into bytes comes back the same. Any other bytes are refused, or give a
  digest that keeps these rules.

**Answers**
- A query about a target that has readings is answered, with its exact total. A region's total is
  the sum of its stations'.
- A rank is off by at most E readings, and a quantile by at most E places in sorted order, which may
  be far in value.
- A rank below the lowest reading, or at or above the highest, is exact. A quantile is never outside
  those two readings, and quantiles 0 and 1 are exactly them.
- The nodes that `digest` lists are in order and keep a digest's rules. They never put more readings
  in a range than were measured there.
- `stations` lists exactly the stations that have readings, in order and with their true totals.

**Changes**
- An add is accepted unless its number is out of turn, a reading is out of range or there are too
  many stations. It gives its station exactly its readings, and leaves the others' alone.
- A numbered add counts at most once until its name is dropped, and `seen` is only said of a number
  that was counted. A number below the expected one gets `seen`, and one above it gets `gap`, even
  if its readings are out of range or the server is full.
- A drop of a station or a vacated name is accepted. It removes just that name's readings, frees any
  place that it had among the 10,000, and sets its number back to 1.
- A move is accepted if FROM has readings. It gives TO exactly those, and frees FROM's place. If TO
  had none, it gets FROM's digest unchanged. Other digests, and all numbers, stay as they were.
- Queries, lists and refused requests change no digest and no number.
- Each whole line is applied at most once, and replies come in the order of their lines.
- A change goes to the code that saves it before it's made, and isn't made if that code refuses it.
  No reply confirms or shows a change until that code says that it's saved.

Where a rule says that a request is accepted or answered, it can still get `error storage`, or
`error full` if there's no room for it or its connection. But it's proved that a drop, and a
station's ranks and quantiles, are never refused for want of memory to answer them. An overflow,
which would take over 10^17 readings, is checked for at run time.

## What's only tested
- **Text.** Reading the options, parsing a line and writing a reply are tested, and so are the first
  example and the backup commands on this page.
- **Races.** Requests that race are answered as if in one order, even when callers give up partway.
  That rests on Stet's mailbox and listener libraries, which the proofs don't cover.
- **Saving.** The folder keeps what was confirmed and nothing that was refused, through kills, power
  cuts, a full disk and failed syncs. A damaged folder is refused and left as it was.
- **Restarts.** A restart brings back the same digests and numbers. So across a restart, every rule
  above is only tested.
- **Drops.** A region's estimates are then the same as if the station had never been added.
- **Memory.** Deciding whether there's room is only tested. So it isn't proved that a server with
  room accepts a request, that one never runs out, or that a query gets no later request refused.
- **Size and time.** Tests cover the limits below for 100 and 1,000 stations and for up to 512
  connections, the time that a region's query takes, timeouts and shutdown.

## Operating a server

### Saving the data
With `--data`, a change is only confirmed or shown once it would survive a kill or a power cut:

    tmp/main --listen 127.0.0.1:9000 --data data &
    pid=$!

The server says that it's listening once the folder is loaded. It exits with 2 if the folder was
made with other bits or another k. It exits with 1 if the folder is damaged, unusable, too large for
the memory limit or in use, or if the address is taken. A folder from an older server still loads,
but an older server may take a newer folder for a damaged one.

**To back up a server,** stop it with SIGTERM, wait for it to exit, and pack the whole folder:

    kill "$pid" && wait "$pid"    # in the shell that started it
    tar -cf data-backup.new -C data . && sync data-backup.new &&
      mv data-backup.new data-backup.tar && sync .

data-backup.tar is only replaced once the new backup is whole, so that needs room for both. To keep
an older one too, give it another name first.

**To restore,** stop the server, unpack the backup, put it in the folder's place, and start with the
same bits and k. The folder is only removed once the whole backup has been unpacked:

    kill "$pid" && wait "$pid"
    rm -rf data-restored && mkdir data-restored && tar -xf data-backup.tar -C data-restored &&
      sync data-restored/* data-restored && rm -rf data && mv data-restored data && sync .

Stations then get `error gap` if they've sent numbered lines since the backup.

### Memory and disk
Set the memory limit with `STET_MEMORY`, or else it's the container's or the machine's memory. With
the default options, **allow 1 MB for each station, and 24 MB more,** whatever their readings:

| Stations | Limit to set |
|-|-|
| 100 | `STET_MEMORY=124M` |
| 1,000 | `STET_MEMORY=1024M` |
| 10,000 | `STET_MEMORY=10024M` |

That's well above what they usually take, because adds stop at under 70% of the limit, and because a
digest isn't compressed until it has k readings. A station with many thousands usually takes 130 KB,
but one with 999 random readings takes 450 KB, and the worst, which a move can make, takes 570 KB.
These figures were measured on four cores:

| Stations | Case | Memory used | Folder | Start after a kill | Query of them all |
|-|-|-|-|-|-|
| 100 | usual | 20 MB | 2 MB | 1 s | 20 ms |
| 100 | worst | 65 MB | 25 MB | 4 s | 0.1 s |
| 1,000 | usual | 140 MB | 16 MB | 2 s | 0.2 s |
| 1,000 | worst | 570 MB | 240 MB | 22 s | 1 s |
| 10,000 | usual | 1,300 MB | 150 MB | 13 s | 3 s |
| 10,000 | worst | 5,600 MB | 1,900 MB | 110 s | 10 s |

The folder's figure includes the copies that the server makes for a moment. Other requests wait
during a region's query. Near the limit, they may also wait for up to 3.5 s after a query or a move,
while its memory comes back.

More bits or a larger k take more memory. **Give a large k at least 32 MB.** With less, a last long
add can leave a full server refusing `digest` until a station is dropped, and a region's query can
take it up to 2 MB past its limit. With `--bits 32 -k 100000` and lines of 1,480 readings, that
happened at 16 to 20 MB, and not at 22 to 40 MB.

Each vacated name takes 100 to 300 bytes, and they can't be listed. After a restart under a lower
limit, enough of them can stop adds until they're dropped.

### Connections
The memory limit has room for two connections for each MB, if the limit on open files allows that:

| Memory limit | Connections |
|-|-|
| 16 MB | 32 |
| 64 MB | 128 |
| 256 MB | 512 |
| 1 GB | 2,048 |

One more gets `error full`, and is closed. **Idle stations keep their connections** for up to an
hour, so they can lock you out, even from a `drop`. Leave room for more connections than you have
stations, as the limits above do.

With `--data`, a connection waits for the disk after each line, and connections share that wait. On
a disk that syncs in 0.2 ms, one connection sent 8,000 lines of 10 readings a second, and 64 sent
33,000 between them. On a disk that takes 5 ms, expect up to 200 for each.

### When the disk fails
On a full disk, the server refuses adds, drops and moves until there's room, and answers the rest.
If it can't tell whether a change was saved, it closes that connection with no reply.

A server that starts on a full disk may need room for a second copy of the folder, and half a minute
more, before it takes changes. One series of failures can then lose a change that a reply has shown:
the change's sync fails, the server is killed before it has cut that change off its log, the next
one starts with no room to copy the log, and then the power fails.

Unless the server was stopped cleanly, some damage looks like a write that a crash cut short, and is
dropped without an error. That's any damage to the changes of its last sync, and a log that has lost
its end, however much.

## The code
| File in src/ | Job |
|-|-|
| main.stet | Reads the options, and starts the rest. |
| talk.stet, protocol.stet | Serve the connections, and read and write their lines. |
| owner.stet | Holds the digests in one task, which takes the requests in turn. |
| memory.stet | Decides which requests there's room for. |
| stations.stet | Answers each request. To see what's proved, start at `Stations.answer`. |
| digest.stet, tree.stet | Make up the q-digest. |
| journal.stet, folder.stet, record.stet, stations_checkpoint.stet | Log each change, make checkpoints of all the stations, and load them. |
| stations_terms.stet, listing.stet, tree_lemmas.stet, witness.stet | Have the terms and lemmas for the proofs. |

The .tests files beside them run in a simulation, and the scripts in test/ try the built server. To
check everything, run `stet prove --thorough` and `stet test --thorough --scripts`. NOTES.md has the
rules that must always hold, and the finer ones that this page leaves out.
