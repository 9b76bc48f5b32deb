// Checks the built server for what a simulation can't show: real sockets, load and memory.
import conns { Conns }
import net
import random
import ./harness {
  add_line, add_until_full, ask, check, connect, expect_reply, expect_soon, expect_stations,
  expect_unless_full, noise, with_server,
}

const station_count = 200
const lines_per_station = 10
const readings_per_line = 1000

fn number(word: Str) -> Int { word.to_int() else panic("not a number: {word}") }

// Every station streams its lines at once, each on its own connection. Returns all the readings.
fn stream_gusts() -> List<Int> {
  var stations = Conns<Int>.new(conns.Limits {
    max_unsent_bytes: 1 << 20,
    max_connections: station_count,
    idle_timeout: 60s,
    write_timeout: 60s,
  })

  var rng = random.new(1), sent = List<Int>()
  for station in 0..station_count {
    check(stations.add(station, connect()), "a station couldn't connect")
    for _ in 0..lines_per_station {
      readings = List.filled_by(readings_per_line, _ => station + rng.below(rng.below(900) + 1))
      line = add_line("coast/s{station}", readings)
      check(stations.send(station, "{line}\n") is :queued, "a line wasn't sent")
      sent.extend(readings)
    }

    stations.shutdown(station)
  }

  var replies = List.filled(station_count, List<u8>())
  while not stations.is_empty() {
    stations.wait()
    while stations.next() is some(event) {
      if event is :data(station, bytes) { replies[station].extend(bytes) }
    }
  }

  expected = List.filled_by(lines_per_station, i => "ok {(i + 1) * readings_per_line}\n").join("")
  check(replies.all(reply => reply == expected), "a station's lines weren't all acknowledged")
  sent
}

fn check_many_stations() {
  sent = stream_gusts()
  client = connect()
  for value in 0..1100 by 37 {
    reply = ask(client, "rank coast {value}")
    ["rank", rank, "within", bound, "total", total] = reply.words().list() else panic("{reply}")
    check(number(total) == sent.size, "readings were lost")
    check(number(bound) == sent.size * 8 / 1000, "the bound isn't 0.8%")
    true_rank = sent.count(reading => reading <= value)
    check((number(rank) - true_rank).abs() <= number(bound), "a rank is outside its bound")
  }
}

fn check_largest_digest() {
  client = connect()
  var rng = random.new(2)
  for line in 0..400 {
    readings = noise(edit rng, 1000, bits: 32)
    expect_reply(client, add_line("coast/s{line % 2}", readings), "ok {1000 * (line / 2 + 1)}")
  }

  reply = ask(client, "digest coast")
  nodes = reply.strip_prefix("digest total 400000 nodes ") else panic("the total is wrong")
  counts = nodes.words().map(node => number(node.cut(':').1 else panic("{node}")))
  check(counts.sum() == 400_000, "the counts don't add up")
}

// The most stations that a server takes, with a few readings each.
fn check_many_small_stations() {
  client = connect()
  var rng = random.new(4)
  for station in 0..10_000 {
    expect_reply(client, add_line("coast/s{station}", noise(edit rng, 10)), "ok 10")
  }

  asked_at = Clock.monotonic()
  check(ask(client, "quantile coast 0.5").ends_with(" total 100000"), "readings were lost")
  took = Clock.monotonic() - asked_at
  check(took < 10s, "a region's query took {took}")
}

// However its readings are spread over stations and values, merging a region is no more work than
// adding them was. The factor and the extra second allow for a busy machine.
fn check_merge_time(bits: Int, edit rng: random.Rng) {
  client = connect()
  for stations in [3, 100, 3000] {
    spread_bits = bits - rng.below(bits / 2)
    began_at = Clock.monotonic()
    for line in 0..3000 {
      count = 1 + rng.below(20)
      readings = noise(edit rng, count, spread_bits)
      reply = ask(client, add_line("r{stations}/s{line % stations}", readings))
      check(reply.starts_with("ok "), "an add failed")
    }

    asked_at = Clock.monotonic()
    check(ask(client, "rank r{stations} 1").starts_with("rank "), "a query failed")
    adding = asked_at - began_at
    merging = Clock.monotonic() - asked_at
    check(merging < adding * 3 + 1s, "{stations} stations: {adding} to add, {merging} to merge")
  }
}

// Fills the server with stations, and returns how many it took. It has to go on answering queries.
fn fill_memory(bits: Int = 32) -> Int {
  client = connect()
  added = add_until_full(client, random.new(3), 1000, bits, at => "coast/s{at}")
  check(added < 5000, "the server never ran short of memory")

  total = added * 1000
  reply = ask(client, "quantile coast 0.5")
  check(reply.ends_with(" total {total}"), "a full server lost readings")
  check(ask(client, "digest coast").starts_with("digest total {total} "), "a digest is wrong")
  added
}

// With so large a k nothing is compressed, so a station takes about 1.4 MB, and its region's merge
// nearly as much again. Over 22 stations would take a query past the limit of 64 MB.
fn check_room_to_merge() {
  added = fill_memory()
  check(added <= 22, "adds left no room to merge their region")
  check(added >= 12, "adds were refused with most of the memory free")
}

fn check_drops_free_memory() {
  added = fill_memory(bits: 16)
  client = connect()
  expect_stations(client, List.filled_by(added, at => "coast/s{at}"), 1000)
  for station in 0..added by 2 {
    expect_reply(client, "drop coast/s{station}", "dropped 1000")
  }

  var rng = random.new(6)
  expect_soon(client, add_line("coast/new", noise(edit rng, 1000)), "ok 1000")
}

// Returns 100 clients that have each sent the request, and read only the start of its reply. The
// replies don't all fit, so some have to be refused.
fn leave_unread(request: Str, start_of_reply: Str) -> List<net.Conn> {
  var slow_clients = List<net.Conn>(), refused = 0
  for _ in 0..100 {
    slow = connect()
    slow.add("{request}\n")
    var start = List<u8>()
    _ = Net.read(slow, edit start, 10)
    check(start == start_of_reply or start == "error full", "a client was dropped without a reply")
    if start == "error full" { refused += 1 }
    slow_clients.push(slow)
  }

  check(0 < refused < 100, "{refused} of 100 slow clients were refused")
  slow_clients
}

// Clients ask for large digests, and read only the start of each. The server has to turn them away
// before their replies take the room to merge a region.
fn check_unread_replies() {
  client = connect()
  for line in 0..60 {
    readings = List.filled_by(1000, at => (1 << 31) + line * 1000 + at)
    expect_reply(client, add_line("hills/top", readings), "ok {1000 * (line + 1)}")
  }

  total = fill_memory() * 1000
  _slow_clients = leave_unread("digest hills/top", "digest tot")
  expect_reply(client, "quantile hills/top 1", "quantile 2147543647 within 0 total 60000")
  reply = ask(client, "quantile coast 0.5")
  check(reply.ends_with(" total {total}"), "unread replies left no room to merge a region")
  expect_reply(client, "drop coast/s0", "dropped 1000")
}

const longest_region = "r".repeat(64)

fn longest_name(at: Int) -> Text { "{longest_region}/{at.zero_pad(64)}" }

// Adds stations with the longest names until the server is full. It has to list them all, even just
// after a merge or another list. Returns how many there are.
fn check_longest_list(bits: Int, readings_each: Size) -> Int {
  client = connect()
  added = add_until_full(client, random.new(7), readings_each, bits, longest_name)
  for _ in 0..5 {
    expect_stations(client, List.filled_by(added, longest_name), readings_each)
    _ = ask(client, "digest {longest_region}")
  }

  added
}

fn check_unread_lists() {
  check(check_longest_list(16, 1) == 10_000, "the server didn't take 10,000 stations")
  client = connect()
  _slow_clients = leave_unread("stations", "stations 1")
  reply = ask(client, "quantile {longest_region} 0.5")
  check(reply.ends_with(" total 10000"), "unread lists left no room to merge a region")
}

// Connections that are in use keep their places, so in the end a newcomer is turned away.
fn check_full_of_connections() {
  var clients = List<net.Conn>()
  loop {
    client = connect()
    if not expect_unless_full(client, "add coast/pier 1", "ok {clients.size + 1}") { break }
    clients.push(client)
    check(clients.size < 500, "the server never ran out of room for connections")
  }

  expect_reply(clients[0], "rank coast 1", "rank {clients.size} within 0 total {clients.size}")
}

fn main() {
  with_server([], "1G", check_many_stations)
  with_server(["--bits", "32", "-k", "100000"], "2G", check_largest_digest)

  var rng = random.new(5)
  for (bits, k) in [(10, 100_000), (16, 1000), (24, 10_000), (32, 30), (32, 100_000)] {
    with_server(["--bits", "{bits}", "-k", "{k}"], "1G", () => { check_merge_time(bits, edit rng) })
  }

  with_server(["-k", "100000"], "1G", check_many_small_stations)
  with_server(["--bits", "32"], "64M", () => { _ = fill_memory() })
  with_server(["--bits", "32", "-k", "100000"], "64M", check_room_to_merge)
  with_server(["--bits", "32", "-k", "100000"], "64M", check_unread_replies)
  with_server([], "64M", check_drops_free_memory)
  with_server([], "64M", check_unread_lists)
  for (bits, k, readings_each) in [(8, 1000, 4), (32, 30, 3), (32, 100_000, 1)] {
    for memory in ["16M", "32M"] {
      with_server(["--bits", "{bits}", "-k", "{k}"], memory, () => {
        _ = check_longest_list(bits, readings_each)
      })
    }
  }

  with_server([], "32M", check_full_of_connections)
}
