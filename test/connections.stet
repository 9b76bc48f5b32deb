// Checks the built server when its address is taken, and when it runs out of room for connections.
import net
import streams
import tasks
import ./harness { check, connect, expect_no_start, expect_reply, expect_unless_full, with_server }

const readme: Str = embed "../README.md"

fn check_address_in_use() {
  expect_no_start([], "1G", "in use")
  expect_reply(connect(), "stations", "stations 0")
}

// Connections that are in use keep their places, so in the end a newcomer is turned away.
fn check_full_of_connections(room: Int) {
  var clients = List<net.Conn>()
  loop {
    client = connect()
    if not expect_unless_full(client, "add coast/pier 1", "ok {clients.size + 1}") { break }
    clients.push(client)
    check(clients.size <= room, "the server took more than {room} connections")
  }

  check(clients.size == room, "the server only took {clients.size} connections, and not {room}")
  expect_reply(clients[0], "rank coast 1", "rank {clients.size} within 0 total {clients.size}")
}

// How many connections README.md's table says that this limit has room for.
fn room_at(megabytes: Int) -> Int {
  start = "| {megabytes} MB | "
  row = readme.lines().first_where(line => line.starts_with(start))
    else panic("README.md has no row for {megabytes} MB")
  row.trim_prefix(start).trim_suffix(" |").to_int() else panic("not a count: {row}")
}

fn is_closed(client: net.Conn) -> Bool {
  var lines = streams.LineReader.new(100)
  not client.next_line(edit lines)
}

// Idle stations keep their connections, so an operator can't get in until one hangs up.
fn check_lockout() {
  var stations = List<net.Conn>()
  for count in 1..=32 {
    station = connect()
    expect_reply(station, "add r/a 1", "ok {count}")
    stations.push(station)
  }

  operator = connect()
  expect_reply(operator, "drop r/a", "error full")
  check(is_closed(operator), "a connection that was turned away stayed open")

  _ = stations.pop()
  _ = tasks.sleep(1s)
  expect_reply(connect(), "drop r/a", "dropped 32")
}

fn main() {
  with_server([], "1G", check_address_in_use)
  with_server([], "16M", check_lockout)
  with_server([], "32M", () => check_full_of_connections(64))

  // The row for 1 GB would need more open files than many machines allow.
  for megabytes in [16, 64, 256] {
    with_server([], "{megabytes}M", () => check_full_of_connections(room_at(megabytes)))
  }
}
