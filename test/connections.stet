// Checks the built server when its address is taken, and when it runs out of room for connections.
import net
import streams
import tasks
import ./harness { check, connect, expect_no_start, expect_reply, expect_unless_full, with_server }

fn check_address_in_use() {
  expect_no_start([], "1G", "in use")
  expect_reply(connect(), "stations", "stations 0")
}

// Connections that are in use keep their places, so in the end a newcomer is turned away.
fn check_full_of_connections() {
  var clients = List<net.Conn>()
  loop {
    client = connect()
    if not expect_unless_full(client, "add coast/pier 1", "ok {clients.size + 1}") { break }
    clients.push(client)
    check(clients.size < 500, "the server never ran out of room for connections")
  }

  expect_reply(clients[0], "rank coast 1", "rank {clients.size} within 0 total {clients.size}")
}

fn is_closed(client: net.Conn) -> Bool {
  var lines = streams.LineReader.new(100)
  not client.next_line(edit lines)
}

// Idle stations keep their connections, so an operator can't get in until one hangs up.
fn check_lockout() {
  var stations = List<net.Conn>()
  for count in 1..=32 {
    station = connect()
    expect_reply(station, "add r/a 1", "ok {count}")
    stations.push(station)
  }

  operator = connect()
  expect_reply(operator, "drop r/a", "error full")
  check(is_closed(operator), "a connection that was turned away stayed open")

  _ = stations.pop()
  _ = tasks.sleep(1s)
  expect_reply(connect(), "drop r/a", "dropped 32")
}

fn main() {
  with_server([], "1G", check_address_in_use)
  with_server([], "32M", check_full_of_connections)
  with_server([], "16M", check_lockout)
}
