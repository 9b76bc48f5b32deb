// Checks the built server for what a simulation can't show: real sockets, load and memory.
import conns { Conns }
import net
import random
import ./harness { add_line, ask, check, free_port, start_server, stop_server }

const station_count = 200
const lines_per_station = 10
const readings_per_line = 1000

// Starts the server with these extra arguments and this memory limit, and stops it after `work`.
fn with_server<E>(arguments: [Text], memory: Str, work: fn(net.Port) fails E) {
  server = start_server(arguments, memory, free_port())
  work(free_port())
  stop_server(server)
}

fn number(word: Str) -> Int { word.to_int() else panic("not a number: {word}") }

// Every station streams its lines at once, each on its own connection. Returns all the readings.
fn stream_gusts(port: net.Port) -> List<Int> {
  var stations = Conns<Int>.new(conns.Limits {
    max_unsent_bytes: 1 << 20,
    max_connections: station_count,
    idle_timeout: 60s,
    write_timeout: 60s,
  })

  var rng = random.new(1), sent = List<Int>()
  for station in 0..station_count {
    check(stations.add(station, net.connect("127.0.0.1", port)), "a station couldn't connect")
    for _ in 0..lines_per_station {
      readings = List.filled_by(readings_per_line, _ => station + rng.below(rng.below(900) + 1))
      line = add_line("coast/s{station}", readings)
      check(stations.send(station, "{line}\n") is :queued, "a line wasn't sent")
      sent.extend(readings)
    }

    stations.shutdown(station)
  }

  var replies = List.filled(station_count, List<u8>())
  while not stations.is_empty() {
    stations.wait()
    while stations.next() is some(event) {
      if event is :data(station, bytes) { replies[station].extend(bytes) }
    }
  }

  expected = List.filled_by(lines_per_station, i => "ok {(i + 1) * readings_per_line}\n").join("")
  check(replies.all(reply => reply == expected), "a station's lines weren't all acknowledged")
  sent
}

fn check_many_stations(port: net.Port) {
  sent = stream_gusts(port)
  client = net.connect("127.0.0.1", port)
  for value in 0..1100 by 37 {
    reply = ask(client, "rank coast {value}")
    ["rank", rank, "within", bound, "total", total] = reply.words().list() else panic("{reply}")
    check(number(total) == sent.size, "readings were lost")
    check(number(bound) == sent.size * 8 / 1000, "the bound isn't 0.8%")
    true_rank = sent.count(reading => reading <= value)
    check((number(rank) - true_rank).abs() <= number(bound), "a rank is outside its bound")
  }
}

// Random readings make the deepest trees. Returns the reply.
fn add_noise(client: net.Conn, station: Str, edit rng: random.Rng, bits: Int = 32) -> Text {
  ask(client, add_line(station, List.filled_by(readings_per_line, _ => rng.below(1 << bits))))
}

fn check_largest_digest(port: net.Port) {
  client = net.connect("127.0.0.1", port)
  var rng = random.new(2)
  for line in 0..400 { _ = add_noise(client, "coast/s{line % 2}", edit rng) }

  reply = ask(client, "digest coast")
  nodes = reply.strip_prefix("digest total 400000 nodes ") else panic("the total is wrong")
  counts = nodes.words().map(node => number(node.cut(':').1 else panic("{node}")))
  check(counts.sum() == 400_000, "the counts don't add up")
}

// The most stations that a server takes, with a few readings each.
fn check_many_small_stations(port: net.Port) {
  client = net.connect("127.0.0.1", port)
  var rng = random.new(4)
  for station in 0..10_000 {
    readings = List.filled_by(10, _ => rng.below(1 << 16))
    check(ask(client, add_line("coast/s{station}", readings)) == "ok 10", "an add failed")
  }

  asked_at = Clock.monotonic()
  check(ask(client, "quantile coast 0.5").ends_with(" total 100000"), "readings were lost")
  took = Clock.monotonic() - asked_at
  check(took < 10s, "a region's query took {took}")
}

// However its readings are spread over stations and values, merging a region is no more work than
// adding them was. The factor and the extra second allow for a busy machine.
fn check_merge_time(port: net.Port, bits: Int, edit rng: random.Rng) {
  client = net.connect("127.0.0.1", port)
  for stations in [3, 100, 3000] {
    spread = 1 << (bits - rng.below(bits / 2))
    began_at = Clock.monotonic()
    for line in 0..3000 {
      readings = List.filled_by(1 + rng.below(20), _ => rng.below(spread))
      reply = ask(client, add_line("r{stations}/s{line % stations}", readings))
      check(reply.starts_with("ok "), "an add failed")
    }

    asked_at = Clock.monotonic()
    check(ask(client, "rank r{stations} 1").starts_with("rank "), "a query failed")
    adding = asked_at - began_at
    merging = Clock.monotonic() - asked_at
    check(merging < adding * 3 + 1s, "{stations} stations: {adding} to add, {merging} to merge")
  }
}

// Fills the server with stations, and returns how many it took. It has to go on answering queries.
fn fill_memory(port: net.Port, bits: Int = 32) -> Int {
  client = net.connect("127.0.0.1", port)
  var rng = random.new(3), added = 0
  loop {
    reply = add_noise(client, "coast/s{added}", edit rng, bits)
    if reply == "error full" { break }
    check(reply == "ok {readings_per_line}", "an add failed")
    added += 1
    check(added < 5000, "the server never ran short of memory")
  }

  total = added * readings_per_line
  reply = ask(client, "quantile coast 0.5")
  check(reply.ends_with(" total {total}"), "a full server lost readings")
  check(ask(client, "digest coast").starts_with("digest total {total} "), "a digest is wrong")
  added
}

// With so large a k nothing is compressed, so a station takes about 1.4 MB, and its region's merge
// nearly as much again. Over 22 stations would take a query past the limit of 64 MB.
fn check_room_to_merge(port: net.Port) {
  added = fill_memory(port)
  check(added <= 22, "adds left no room to merge their region")
  check(added >= 12, "adds were refused with most of the memory free")
}

fn check_drops_free_memory(port: net.Port) {
  added = fill_memory(port, bits: 16)
  client = net.connect("127.0.0.1", port)
  names = List.filled_by(added, station => "s{station}").sorted()
  expected = "stations {added}{names.map(name => " coast/{name}:1000").join("")}"
  check(ask(client, "stations") == expected, "a full server's list is wrong")
  for station in 0..added by 2 {
    check(ask(client, "drop coast/s{station}") == "dropped 1000", "a full server refused a drop")
  }

  var rng = random.new(6)
  dropped_at = Clock.monotonic()
  while add_noise(client, "coast/new", edit rng, bits: 16) != "ok 1000" {
    check(Clock.monotonic() - dropped_at < 5s, "the drops didn't free their memory")
  }
}

// Returns 100 clients that have each sent the request, and read only the start of its reply. The
// replies don't all fit, so some have to be refused.
fn leave_unread(port: net.Port, request: Str, start_of_reply: Str) -> List<net.Conn> {
  var slow_clients = List<net.Conn>(), refused = 0
  for _ in 0..100 {
    slow = net.connect("127.0.0.1", port)
    slow.add("{request}\n")
    var start = List<u8>()
    _ = Net.read(slow, edit start, 10)
    check(start == start_of_reply or start == "error full", "a client was dropped without a reply")
    if start == "error full" { refused += 1 }
    slow_clients.push(slow)
  }

  check(0 < refused < 100, "{refused} of 100 slow clients were refused")
  slow_clients
}

// Clients ask for large digests, and read only the start of each. The server has to turn them away
// before their replies take the room to merge a region.
fn check_unread_replies(port: net.Port) {
  client = net.connect("127.0.0.1", port)
  for line in 0..60 {
    readings = List.filled_by(readings_per_line, i => (1 << 31) + line * readings_per_line + i)
    check(ask(client, add_line("hills/top", readings)).starts_with("ok "), "an add failed")
  }

  total = fill_memory(port) * readings_per_line
  _slow_clients = leave_unread(port, "digest hills/top", "digest tot")
  highest = ask(client, "quantile hills/top 1")
  check(highest == "quantile 2147543647 within 0 total 60000", "a station's quantile was refused")
  reply = ask(client, "quantile coast 0.5")
  check(reply.ends_with(" total {total}"), "unread replies left no room to merge a region")
  check(ask(client, "drop coast/s0") == "dropped 1000", "unread replies held up a drop")
}

const longest_region = "r".repeat(64)

// Adds stations with the longest names until the server is full. It has to list them all, even just
// after a merge or another list. Returns how many there are.
fn check_longest_list(port: net.Port, bits: Int, readings_each: Int) -> Int {
  client = net.connect("127.0.0.1", port)
  var rng = random.new(7), tallies = List<Text>()
  loop {
    station = "{longest_region}/{tallies.size.zero_pad(64)}"
    reply = ask(client, add_line(station, List.filled_by(readings_each, _ => rng.below(1 << bits))))
    if reply == "error full" { break }
    check(reply == "ok {readings_each}", "an add failed")
    tallies.push(" {station}:{readings_each}")
  }

  expected = "stations {tallies.size}{tallies.join("")}"
  for _ in 0..5 {
    check(ask(client, "stations") == expected, "a full server didn't list its stations")
    _ = ask(client, "digest {longest_region}")
  }

  tallies.size
}

fn check_unread_lists(port: net.Port) {
  check(check_longest_list(port, 16, 1) == 10_000, "the server didn't take 10,000 stations")
  client = net.connect("127.0.0.1", port)
  _slow_clients = leave_unread(port, "stations", "stations 1")
  reply = ask(client, "quantile {longest_region} 0.5")
  check(reply.ends_with(" total 10000"), "unread lists left no room to merge a region")
}

// Connections that are in use keep their places, so in the end a newcomer is turned away.
fn check_full_of_connections(port: net.Port) {
  var clients = List<net.Conn>()
  loop {
    client = net.connect("127.0.0.1", port)
    reply = ask(client, "add coast/pier 1")
    if reply == "error full" { break }
    check(reply == "ok {clients.size + 1}", "an add failed")
    clients.push(client)
    check(clients.size < 500, "the server never ran out of room for connections")
  }

  reply = ask(clients[0], "rank coast 1")
  check(reply == "rank {clients.size} within 0 total {clients.size}", "a refused add was counted")
}

fn main() {
  with_server([], "1G", check_many_stations)
  with_server(["--bits", "32", "-k", "100000"], "2G", check_largest_digest)

  var rng = random.new(5)
  for (bits, k) in [(10, 100_000), (16, 1000), (24, 10_000), (32, 30), (32, 100_000)] {
    with_server(["--bits", "{bits}", "-k", "{k}"], "1G", port => {
      check_merge_time(port, bits, edit rng)
    })
  }

  with_server(["-k", "100000"], "1G", check_many_small_stations)
  with_server(["--bits", "32"], "64M", port => { _ = fill_memory(port) })
  with_server(["--bits", "32", "-k", "100000"], "64M", check_room_to_merge)
  with_server(["--bits", "32", "-k", "100000"], "64M", check_unread_replies)
  with_server([], "64M", check_drops_free_memory)
  with_server([], "64M", check_unread_lists)
  for (bits, k, readings_each) in [(8, 1000, 4), (32, 30, 3), (32, 100_000, 1)] {
    for memory in ["16M", "32M"] {
      with_server(["--bits", "{bits}", "-k", "{k}"], memory, port => {
        _ = check_longest_list(port, bits, readings_each)
      })
    }
  }

  with_server([], "32M", check_full_of_connections)
}
