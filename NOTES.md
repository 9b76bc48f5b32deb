# Notes

## Open questions about the spec
- **What is a region?** The spec doesn't say who puts a station in one. Here a station is named
  `REGION/STATION`, so it's in exactly one region and nothing has to be set up.
- **Must the digests outlast a restart?** The spec doesn't ask for it, so they're only in memory.
- **Can readings be negative?** The range here starts at 0, which suits gusts. A station that
  measures temperature has to add an offset.
- **Who may connect?** The spec has no sign-in, so anyone who can reach the port may add and query.
- **Should a resent reading count twice?** It does. A station whose connection drops before the
  reply can't be told whether its readings were counted, other than by the station's total.
- **May a station send without reading its replies?** Not here, and it isn't warned. One that sent
  1,000 adds and hung up had 585 counted. One that sent 3 million before reading was dropped after a
  minute, with 46,801 counted. The alternative is an add that gets no reply.
- **May a region's query hold up the stations?** It does. While a client asked about a region of
  1,000 stations without a pause, another connection got about two lines through a second. The
  alternative is to merge a snapshot on another core, which takes more memory.
- **Should a station ever be removed?** None is, so mistyped or made-up names can use up the 10,000
  places, or the memory, until a restart loses every digest. Once the memory is full, even existing
  stations can't add. The alternative is a request that removes a station, or a list of allowed ones.

## Rules that must always hold
1. No reading is lost or counted twice: a digest's counts add up to the readings that it absorbed.
2. A region's total is exactly the sum of its stations' totals.
3. A rank that I'm told is within the stated error bound of the true rank.
4. A percentile that I'm told is as accurate as a rank, and is never below the lowest reading or
   above the highest.
5. Digests stay small: a node other than the root survives compression only if its count, its
   parent's and its sibling's add up to more than n/k, rounded down. So a digest has at most
   4 × k nodes.
6. Queries that race with inserts answer as if the calls ran in some single order.
7. A request that's refused changes nothing.
8. The nodes that I'm shown never put more readings in a range than were measured there.

## Other rules
- A line that a connection ends without finishing isn't counted, since its last number may be cut.
- Replies to lines that were sent together may arrive together, but none is held for more than about
  10 ms and one later request.
- A connection is closed after an hour of silence, or after a minute of it in the middle of a line.
  So is one that leaves its replies unread for a minute, or for 2 s if memory is short.
- A blank line is a bad request, and so is a number that doesn't fit in a signed 64-bit integer.
- A rank below the lowest reading, or at or above the highest, is exact, even outside the range.
- Quantile 0 is exactly the lowest reading, and quantile 1 the highest.
- A region's query doesn't change its stations' digests.
- Once the digests fill the memory, every add is refused and queries are still answered. Adds leave
  room to merge a region: about 8 MB with the defaults, and with a large k up to half of what data
  may use.
- While something else has that room, such as replies that clients haven't read, `digest` gets
  `error full`, and after that so do a region's ranks and quantiles. They can be asked again. A
  station's ranks and quantiles are never refused for memory.
- On SIGTERM, requests that have fully arrived get up to about 4 s to be answered.
