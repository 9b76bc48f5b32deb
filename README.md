# Sensor reading digest server

A TCP server that tells you percentiles of weather stations' integer readings without storing the
readings. It keeps a q-digest for each station, and merges them to answer for a region.

    stet build
    tmp/main --listen 127.0.0.1:9000

| Option | Default | |
|-|-|-|
| `--bits N` | 16 | Readings are from 0 to 2^N - 1. N is at most 32 |
| `-k N` | 1000 | The compression factor, from 1 to 100,000. A digest has at most 4 × k nodes |

Then, in bash:

    exec 3<>/dev/tcp/127.0.0.1/9000
    printf '%s\n' 'add coast/pier 120 95 143' 'add coast/cape 180 120' \
      'rank coast 120' 'quantile coast 0.8' 'digest coast/cape' >&3
    head -n 5 <&3

prints

    ok 3
    ok 2
    rank 3 within 0 total 5
    quantile 143 within 0 total 5
    digest total 2 nodes 120-120:1 180-180:1

The digests are only in memory, and there's no sign-in, so listen only where you trust the callers.
Any caller can drop a station, and a drop can't be undone.

## The protocol
Each request is one line, and gets one line in reply. A client may send more without waiting, but
has to read its replies as it goes: an add that it has no reply to may not have been counted, and
one that it sends again counts twice. A station is named `REGION/STATION`, and exists from its first
reading until it's dropped.
Each part is 1 to 64 of `a-z`, `0-9`, `-` and `_`. A TARGET is a station or a region.

| Request | Reply | |
|-|-|-|
| `add REGION/STATION READING…` | `ok N` | Adds all of the readings or none. The station now has N |
| `rank TARGET VALUE` | `rank R within E total N` | R ± E of the N readings are at or below VALUE |
| `quantile TARGET Q` | `quantile V within E total N` | V is the reading at place Q × N, rounded up, in sorted order, give or take E places. If E isn't 0, it may lie between two readings. Q is from 0 to 1, with up to nine decimal places |
| `digest TARGET` | `digest total N nodes LOW-HIGH:COUNT…` | The digest's nodes, each before its children |
| `drop REGION/STATION` | `dropped N` | Removes the station and its N readings, and frees its place and its memory. A region can't be dropped |
| `stations` | `stations C REGION/STATION:N…` | The C stations with their totals, by region and then by name, each in byte order |

E is the digest's error bound, ⌈bits × ⌊N/k⌋ / 2⌉. It counts readings, and isn't in their unit. It's
0 below k readings, and with the defaults at most 0.8% of N. Fewer bits or a higher k make it smaller.

| Refusal | Why |
|-|-|
| `error out-of-range` | A reading is outside the range |
| `error unknown` | The target has no readings |
| `error full` | The server has 10,000 stations and this is a new one, or it's short of memory for this request. If it has no room for the connection itself, it closes that too |
| `error bad-request` | The line isn't a request. The connection is closed |
| `error too-long` | The line is over 16,384 bytes. The connection is closed |

## What's proved
Of every digest, after every insert and merge:
- Its counts add up to the number of readings that it has absorbed.
- Each node other than the root has a count of 0, or else it, its parent and its sibling together
  exceed ⌊n/k⌋.
- It has at most 4 × k nodes, and its tree stores nothing but them and the paths to them.

Of every reply that the owner works out:
- An add is accepted unless a reading is out of range, there are too many stations or memory is
  short. It then gives its station exactly its readings, and leaves the others' alone.
- A drop removes its station, frees its place and says how many readings it had. Its region's total
  falls by just that, and every other station's digest is as it was. Only an unknown one is refused.
- Unless memory is short, `stations` lists exactly the stations that have readings, in order, each
  once and with its true total.
- A refused request changes nothing, and nor does a query or a list.
- A query about a station or a region with readings is answered unless memory is short, and has the
  exact total. A region's is the sum of its stations'.
- While memory is short for a request, no region is merged and no nodes or stations are listed for it.
- A drop is never refused for memory, and nor are a station's ranks and quantiles. A region is only
  merged once the runtime has found the room that's kept for that.
- A rank or a quantile is within E of the truth, and E is ⌈bits × ⌊N/k⌋ / 2⌉.
- A rank below the lowest reading, or at or above the highest, is exact. A quantile is never outside
  them, and quantiles 0 and 1 are exactly them.
- The nodes that `digest` lists have ranges that come from halving the whole range, in order and with
  no repeats. Their counts are positive and add up to the total, and those within any range never
  exceed the readings in it. As listed, they keep the ⌊n/k⌋ rule and number at most 4 × k.
  Only a node for a single value can count more than ⌊n/k⌋.

On the way between a client and the digests:
- A connection passes the owner just what the parser made of each whole line, and only once. It
  queues that request's reply before it reads another line, or else it ends.
- A connection answers `error bad-request` only if the parser rejected the line.
- The owner applies each request that it receives once, and passes its reply on unchanged. Nothing
  else reaches the digests.

The proofs stop at the parser, at the code that writes a reply as text, and at the mailbox and the
listener, which are Stet's libraries. They take the options and the runtime's figures for memory as
given. They're about calls that return: that counts don't overflow, which would take over 10^17
readings, is checked at run time.

## What's only tested
- Reading the options, parsing a line, and writing a reply as text.
- That the mailbox carries each request and reply, so that racing adds, drops, lists and queries of
  every kind answer as if in one order, even when callers give up partway.
- That after a drop, a region's estimates are the very same as if the station had never been added.
- Telling when memory is short, and leaving room to merge a region. That room comes from the proved
  size of a tree, and a measured size for each of its branches.
- That a drop frees its memory, and that a full server has room to list its stations.
- How long a region's query takes, and that a reply isn't held up by a series of slow requests.
- Timeouts, shutdown, running out of room for connections, and 200 stations streaming at once.

## How it's built
src/tree.stet has the nodes and their compression, and digest.stet the q-digest over them.
stations.stet answers a request from all the digests, and owner.stet is the one task that holds
them. talk.stet handles a connection, using protocol.stet to read and write its lines.

To see what's proved of a reply, start at the claims on `Stations.answer`. listing.stet has their
terms for a list of nodes, and tree_lemmas.stet the proofs that lead there from the tree.

With the defaults, a reading takes about 1 µs to add and a station about 130 KB. A region's query
merges its stations afresh while other requests wait, which takes about 20 ms for 100 stations and
up to 3 s for 10,000. With other options too, it takes about as long as adding the readings did, or
less. With 10,000 stations, a list takes about 15 ms and a drop under 1 ms, or longer for a very
large digest.
