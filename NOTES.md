# Notes

## Rules that must always hold
1. No reading is lost or counted twice. A digest's counts add up to the readings that it absorbed,
   and a region's total is exactly the sum of its stations' totals.
2. A rank or a quantile is within its stated error bound, and a quantile is never below the lowest
   reading or above the highest.
3. Digests stay small: a node other than the root survives compression only if its count, its
   parent's and its sibling's add up to more than n/k, rounded down. So a digest has at most
   4 × k nodes.
4. The nodes that `digest` lists never put more readings in a range than were measured there.
5. `stations` lists exactly the stations that have readings, each once and with its true total.
6. A drop takes away exactly its station's readings, and its name starts again from #1. Every other
   name's digest and number are as they were.
7. A move loses no reading, and leaves every other station's digest as it was.
8. Until its name is dropped, a numbered add counts at most once, however often it's sent, and
   across connections, restarts and moves. `seen` is only said of a number that was counted.
9. A request that's refused changes nothing.
10. Requests that race are answered as if they ran in some single order.
11. Nobody ever sees part of an add, a drop or a move, even after a crash. With `--data`, a restart
    keeps every change that a reply has confirmed or shown, and brings back none that was refused,
    however the server stopped and even if a start has failed since. The owner accepts one
    exception, after a start on a full disk, which README.md gives.
12. After a restart, a request gets the very reply that it would have got without one, unless that
    depends on how much memory or disk is free.
13. A drop is never refused for memory, and nor are a station's ranks and quantiles.
14. With one client that reads its replies, a query never gets a later request refused. The owner
    accepts one exception: a server that has been queried holds a little more, so it may take a last
    large add that then leaves no room for `digest`.

## Other rules

### Requests and connections
- A line that a connection ends without finishing isn't counted, since its last number may be cut.
- A blank line is a bad request, and so is a number that doesn't fit in a signed 64-bit integer.
- The number after `#` is only digits, so `#+1` is a bad request, and `#01` is the same as `#1`.
- An add with no number leaves its station's next number alone.
- A move that has a region in place of either name, or the same name twice, is a bad request.
- A move to a new name can shift its region's estimates, within their bound, even if the region is
  the same.
- Replies to lines that were sent together may arrive together, but none is held for more than about
  10 ms and one later request.
- A connection is closed after a minute of silence in the middle of a line. So is one that leaves
  its replies unread for a minute, or for 2 s if memory is short.
- On SIGTERM, requests that have fully arrived get up to about 4 s to be answered.

### Memory
- Once the digests fill the memory, every add and move is refused until enough stations have been
  dropped. Queries and `stations` are still answered, and a move from a name with no readings still
  gets `error unknown`.
- An add isn't refused for its own size. It's taken if there's room before it.
- Adds leave room to merge a region: about 8 MB with the defaults, and with a large k up to half of
  what data may use. If listing the stations needs more, they leave that much: 1 MB, and 0.3 to
  0.8 KB for each station, depending on the length of its name.
- Moves are refused a little sooner than adds, by 96 bytes for each vacated name. So those names
  alone don't stop adds, under the limit that they were made with. The owner accepts that they can
  under a lower one.
- While something else has the room to merge, such as replies that clients haven't read, `digest`
  gets `error full`, and after that so do a region's ranks and quantiles, and moves.
- `stations` gets `error full` only if the list itself doesn't fit. So with a large k or little
  memory, unread lists of thousands of stations can take the room to merge.
- A request that's short of memory waits for what a query or a move has freed, and so does an add
  that would only just fit. Nothing waits for what a drop frees, and a query stops waiting if a
  reply has been unread for 0.5 s.
- Once an add has been refused with nothing left to come back, adds and moves are refused at once,
  until there's a drop or room to spare.
- A server that has been queried may hold a little more than one that hasn't, by up to 96 KB and a
  128th of its limit.

### The data folder
- An add, a drop or a move that would be refused anyway gets that refusal, and not `error storage`.
- If a sync takes over 30 s, the server can't tell whether the change was saved.
- The folder has a checkpoint of the digests, and a log of the changes since. A new checkpoint
  replaces both once the log has grown by 1 MB or by the checkpoint's size, if that's more, or once
  more has been dropped or moved than is left. Other requests wait while it's written. That, and a
  start after a crash, need room for a second copy.
- A broken record that's dropped from the end of the log is logged, and kept in digests.torn. After
  a clean stop such damage is refused, as long as digests.end is there. An older copy of the folder
  can't be told from the latest, nor an empty folder from a new one.
- A folder is too large for the memory if its stations take over three quarters of it, or leave no
  room to merge a region. Stations that were dropped or moved since the last checkpoint need room to
  load too.
- Memory is measured afresh after a restart, so a server that was full may take a few more adds.
