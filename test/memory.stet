// Checks what the built server still answers once its memory is full, which a simulation can't
// show.
import net
import random
import ./harness {
  add_line, add_until_full, ask, check, connect, expect_reply, expect_soon, expect_stations, noise,
  with_server,
}

// ## Memory that's full of data

// Fills the server with stations, and returns how many it took. It has to go on answering queries.
fn fill_memory(bits: Int = 32) -> Int {
  client = connect()
  added = add_until_full(client, seed: 3, readings_each: 1000, bits, at => "coast/s{at}")
  check(added < 5000, "the server never ran short of memory")

  total = added * 1000
  reply = ask(client, "quantile coast 0.5")
  check(reply.ends_with(" total {total}"), "a full server lost readings")
  check(ask(client, "digest coast").starts_with("digest total {total} "), "a digest is wrong")
  added
}

// With so large a k nothing is compressed, so a station takes about 1.4 MB, and its region's merge
// nearly as much again. Over 22 stations would take a query past the limit of 64 MB.
fn check_room_to_merge() {
  added = fill_memory()
  check(added <= 22, "adds left no room to merge their region")
  check(added >= 12, "adds were refused with most of the memory free")
}

fn check_drops_free_memory() {
  added = fill_memory(bits: 16)
  client = connect()
  expect_stations(client, List.filled_by(added, at => "coast/s{at}"), 1000)
  for station in 0..added by 2 {
    expect_reply(client, "drop coast/s{station}", "dropped 1000")
  }

  var rng = random.new(6)
  expect_soon(client, add_line("coast/new", noise(edit rng, 1000)), "ok 1000")
}

const longest_region = "r".repeat(64)

fn longest_name(at: Int) -> Text { "{longest_region}/{at.zero_pad(64)}" }

// Adds stations with the longest names until the server is full. It has to list them all, even just
// after a merge or another list. Returns how many there are.
fn check_longest_list(bits: Int, readings_each: Size) -> Int {
  client = connect()
  added = add_until_full(client, seed: 7, readings_each, bits, longest_name)
  for _ in 0..5 {
    expect_stations(client, List.filled_by(added, longest_name), readings_each)
    _ = ask(client, "digest {longest_region}")
  }

  added
}

// ## Replies that go unread

// Returns 100 clients that have each sent the request, and read only the start of its reply. The
// replies don't all fit, so some have to be refused.
fn leave_unread(request: Str, start_of_reply: Str) -> List<net.Conn> {
  var slow_clients = List<net.Conn>(), refused = 0
  for _ in 0..100 {
    slow = connect()
    slow.add("{request}\n")
    var start = List<u8>()
    _ = Net.read(slow, edit start, 10)
    check(start == start_of_reply or start == "error full", "a client was dropped without a reply")
    if start == "error full" { refused += 1 }
    slow_clients.push(slow)
  }

  check(0 < refused < 100, "{refused} of 100 slow clients were refused")
  slow_clients
}

// Clients ask for large digests, and read only the start of each. The server has to turn them away
// before their replies take the room to merge a region.
fn check_unread_replies() {
  client = connect()
  for line in 0..60 {
    readings = List.filled_by(1000, at => (1 << 31) + line * 1000 + at)
    expect_reply(client, add_line("hills/top", readings), "ok {1000 * (line + 1)}")
  }

  total = fill_memory() * 1000
  _slow_clients = leave_unread("digest hills/top", "digest tot")
  expect_reply(client, "quantile hills/top 1", "quantile 2147543647 within 0 total 60000")
  reply = ask(client, "quantile coast 0.5")
  check(reply.ends_with(" total {total}"), "unread replies left no room to merge a region")
  expect_reply(client, "drop coast/s0", "dropped 1000")
}

fn check_unread_lists() {
  check(check_longest_list(16, 1) == 10_000, "the server didn't take 10,000 stations")
  client = connect()
  _slow_clients = leave_unread("stations", "stations 1")
  reply = ask(client, "quantile {longest_region} 0.5")
  check(reply.ends_with(" total 10000"), "unread lists left no room to merge a region")
}

fn main() {
  with_server(["--bits", "32"], "64M", () => { _ = fill_memory() })
  with_server(["--bits", "32", "-k", "100000"], "64M", check_room_to_merge)
  with_server([], "64M", check_drops_free_memory)
  for (bits, k, readings_each) in [(8, 1000, 4), (32, 30, 3), (32, 100_000, 1)] {
    for memory in ["16M", "32M"] {
      with_server(["--bits", "{bits}", "-k", "{k}"], memory, () => {
        _ = check_longest_list(bits, readings_each)
      })
    }
  }

  with_server(["--bits", "32", "-k", "100000"], "64M", check_unread_replies)
  with_server([], "64M", check_unread_lists)
}
