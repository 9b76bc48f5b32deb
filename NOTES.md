# Notes

## Open questions about the spec
- Should an add be refused for its own size? It's taken if there's room before it, since the
  server has to hold as many readings as it did. But with under 20 MB and a large k, a last line
  that takes about a megabyte can then leave no room for `digest` until a station is dropped, and a
  region's query can take resident memory up to 2 MB past the limit. A server that has been queried
  holds a little more, so a query can be what lets that line in, which clashes with rule 21.

## Rules that must always hold
1. No reading is lost or counted twice: a digest's counts add up to the readings that it absorbed.
2. A region's total is exactly the sum of its stations' totals.
3. A rank that I'm told is within the stated error bound of the true rank.
4. A percentile that I'm told is as accurate as a rank, and is never below the lowest reading or
   above the highest.
5. Digests stay small: a node other than the root survives compression only if its count, its
   parent's and its sibling's add up to more than n/k, rounded down. So a digest has at most
   4 × k nodes.
6. Adds, queries, drops, moves and lists that race answer as if the calls ran in some single order.
7. A request that's refused changes nothing.
8. The nodes that I'm shown never put more readings in a range than were measured there.
9. A drop takes away exactly its station's readings, and leaves every other station's digest as it
   was.
10. The list has exactly the stations that have readings, each once and with its true total.
11. A drop is never refused for memory, and nor are a station's ranks and quantiles.
12. With `--data`, a restart, however the server stopped, keeps every add, drop and move that was
    confirmed, and brings back none that was refused. One that got no reply is whole or absent.
13. No reply shows a change that a kill or a power cut could still lose. The owner accepts one
    exception to this and to rule 12, after a start on a full disk, which README.md gives.
14. After a restart, a request gets the very reply that it would have got without one, unless that
    depends on how much memory or disk is free.
15. No failed start loses saved data.
16. Until its name is dropped, a numbered add counts at most once, however often it's sent, and
    across connections, restarts and moves.
17. `seen` is only said of a number whose readings were counted.
18. A move loses no reading, and leaves every other station's digest as it was.
19. Nobody ever sees half of a move, even after a crash.
20. After any confirmed drop, its name starts again from #1, even after a crash, and every other
    name's readings and number are as they were.
21. With one client that reads its replies, a query never gets a later request refused.

## Other rules
- A line that a connection ends without finishing isn't counted, since its last number may be cut.
- Replies to lines that were sent together may arrive together, but none is held for more than about
  10 ms and one later request.
- A connection is closed after an hour of silence, or after a minute of it in the middle of a line.
  So is one that leaves its replies unread for a minute, or for 2 s if memory is short.
- A blank line is a bad request, and so is a number that doesn't fit in a signed 64-bit integer.
- The number after `#` is only digits, so `#+1` is a bad request, and `#01` is the same as `#1`.
- A rank below the lowest reading, or at or above the highest, is exact, even outside the range.
- Quantile 0 is exactly the lowest reading, and quantile 1 the highest.
- A region's query doesn't change its stations' digests.
- After a drop, every region answers just as if that station had never been added.
- A move to a new name can shift its region's estimates, within their bound, even if the region is
  the same.
- Once the digests fill the memory, every add and move is refused until enough stations have been
  dropped. Queries, `stations` and adds that get `seen` or `gap` are still answered. Adds leave room
  to merge a region: about 8 MB with the defaults, and with a large k up to half of what data may
  use.
- What a query or a move frees takes a second or two to come back. A request that's short of memory
  meanwhile waits for it, for up to 3.5 s, and all others wait behind it. Near the limit, so does an
  add that would only just fit. Nothing waits for what a drop frees.
- Once an add has been refused with nothing left to come back, adds and moves are refused at once,
  until there's a drop or room to spare. A query stops waiting if a reply has been unread for 0.5 s.
- A server that has been queried may hold a little more than one that hasn't, by up to 96 KB and a
  128th of its limit.
- Moves are refused a little sooner than adds, by 96 bytes for each name that only has a number. So
  those names alone don't stop adds, under the limit that they were made with. Dropping them makes
  room for moves again.
- A move from a name with no readings gets `error unknown`, even if memory is short.
- If listing the stations needs more room than that, adds leave that much: 1 MB, and 0.3 to 0.8 KB
  for each station, depending on the length of its name.
- While something else has the room to merge, such as replies that clients haven't read, `digest`
  gets `error full`, and after that so do a region's ranks and quantiles, and moves. They can be
  asked again.
- `stations` gets `error full` only if the list itself doesn't fit. So with a large k or little
  memory, unread lists of thousands of stations can take the room to merge.
- On SIGTERM, requests that have fully arrived get up to about 4 s to be answered.
- An add, a drop or a move that would be refused anyway gets that refusal, and not `error storage`.
- A folder is too large for the memory if its stations take over three quarters of it, or leave no
  room to merge a region. Stations that were dropped or moved since the last checkpoint need room to
  load too.
- Memory is measured afresh after a restart, so a server that was full may take a few more adds.
- If a sync takes over 30 s, the server can't tell whether the change was saved.
