// Checks that the names that moves leave behind don't stop the built server's adds.
import net
import tasks
import ./harness { ask, check, connect, expect_reply, start, stop_server }

fn expect_soon(client: net.Conn, request: Str, expected: Str) {
  began_at = Clock.monotonic()
  while ask(client, request) != expected {
    check(Clock.monotonic() - began_at < 5s, "{request} still didn't get {expected}")
    _ = tasks.sleep(50ms)
  }
}

// Leaves names behind until a request is refused, and returns them.
fn vacate_until_full(client: net.Conn) -> List<Text> {
  var names = List<Text>()
  loop {
    name = "r/s{names.size}"
    if ask(client, "add {name} #1 1") == "error full" { return names }
    if ask(client, "move {name} r/all") == "error full" { return names }
    names.push(name)
  }
}

fn check_smallest_limit() {
  server = start([], "16M")
  client = connect()
  names = vacate_until_full(client)

  // These are all the stations. Listing them first would let the data grow a little more.
  expect_reply(client, "drop r/all", "dropped {names.size}")
  _ = ask(client, "drop r/s{names.size}")
  expect_soon(client, "add r/a 1", "ok 1")
  expect_reply(client, "stations", "stations 1 r/a:1")
  for name in names { expect_reply(client, "drop {name}", "dropped 0") }
  expect_soon(client, "move r/a r/b", "moved 1 total 1")
  stop_server(server)
}

fn main() { check_smallest_limit() }
