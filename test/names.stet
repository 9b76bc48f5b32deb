// Checks that the names that moves leave behind don't stop the built server's adds.
import net
import random
import tasks
import ./harness {
  add_line, ask, check, connect, expect_reply, free_port, noise, start, start_server, stop_server,
}

fn expect_soon(client: net.Conn, request: Str, expected: Str) {
  began_at = Clock.monotonic()
  while ask(client, request) != expected {
    check(Clock.monotonic() - began_at < 5s, "{request} still didn't get {expected}")
    _ = tasks.sleep(50ms)
  }
}

// Leaves names behind until a request is refused, and returns them.
fn vacate_until_full(client: net.Conn, prefix: Str) -> List<Text> {
  var names = List<Text>()
  loop {
    name = "{prefix}{names.size}"
    if ask(client, "add {name} #1 1") == "error full" { return names }
    if ask(client, "move {name} r/all") == "error full" { return names }
    names.push(name)
  }
}

fn check_smallest_limit() {
  server = start([], "16M")
  client = connect()
  names = vacate_until_full(client, "r/s")

  // These are all the stations. Listing them first would let the data grow a little more.
  expect_reply(client, "drop r/all", "dropped {names.size}")
  _ = ask(client, "drop r/s{names.size}")
  expect_soon(client, "add r/a 1", "ok 1")
  expect_reply(client, "stations", "stations 1 r/a:1")
  for name in names { expect_reply(client, "drop {name}", "dropped 0") }
  expect_soon(client, "move r/a r/b", "moved 1 total 1")
  stop_server(server)
}

// Adds stations until the server is full, drops them all, and returns how many there were.
fn fill_and_drop(client: net.Conn, readings_each: Size, bits: Int) -> Int {
  var rng = random.new(1), added = 0
  while ask(client, add_line("f/s{added}", noise(edit rng, readings_each, bits))) != "error full" {
    added += 1
  }

  for station in 0..added {
    expect_reply(client, "drop f/s{station}", "dropped {readings_each}")
  }

  added
}

// Whatever the limit and the names, and whatever else has come and gone, names alone leave room for
// adds. And once they're dropped, the server holds about as much as it did at first.
fn check_drawn_limit(seed: Int, port: net.Port) {
  var rng = random.new(seed)
  memory = "{(16 << 10) + rng.below(6 << 10)}K"
  part = "r".repeat([1, 1, 20, 58][rng.below(4)])
  bits = [12, 16, 32][rng.below(3)]
  trial = "{memory}, {bits} bits and names like {part}/{part}0"

  server = start_server(["--bits", "{bits}"], memory, port)
  client = net.connect("127.0.0.1", port)
  at_first = fill_and_drop(client, 20, bits)
  _ = tasks.sleep(2s)
  names = vacate_until_full(client, "{part}/{part}")
  check(names.size > 10_000, "{trial}: only {names.size} moves were made")
  _ = fill_and_drop(client, 1, bits: 0)
  for name in ["r/all", "{part}/{part}{names.size}"] { _ = ask(client, "drop {name}") }
  expect_soon(client, "add r/a 1", "ok 1")

  for name in names { expect_reply(client, "drop {name}", "dropped 0") }
  expect_soon(client, "move r/a r/b", "moved 1 total 1")
  _ = tasks.sleep(3s)
  at_last = fill_and_drop(client, 20, bits)
  check(at_last >= at_first * 9 / 10, "{trial}: it took {at_first} stations, and then {at_last}")
  stop_server(server)
}

// Older servers let so many names into a folder under 16 MB that their table had just doubled.
fn check_folder_of_names() {
  maker = start(["--data", "names"])
  client = connect()
  for name in 0..32_769 {
    expect_reply(client, "add r/s{name} #1 1", "ok 1")
    expect_reply(client, "move r/s{name} r/all", "moved 1 total {name + 1}")
  }

  expect_reply(client, "drop r/all", "dropped 32769")
  stop_server(maker)
  server = start(["--data", "names"], "16M")
  expect_soon(connect(), "add r/a 1", "ok 1")
  stop_server(server)
}

// They mostly wait, so they run side by side.
fn main() {
  _ = tasks.map_index(5, worker => if worker == 0 {
    check_smallest_limit()
    check_folder_of_names()
  } else {
    port = net.Port(Int(free_port()) + worker)
    for seed in [2 * worker - 2, 2 * worker - 1] { check_drawn_limit(seed, port) }
  })
}
