// Checks the built server when its address is taken, and when it runs out of room for connections.
import net
import streams
import tasks
import ./harness { check, connect, expect_no_start, expect_reply, start, stop }

fn check_address_in_use() {
  server = start([])
  expect_no_start([], "1G", "in use")
  expect_reply(connect(), "stations", "stations 0")
  stop(server)
}

fn is_closed(client: net.Conn) -> Bool {
  var lines = streams.LineReader.new(100)
  not client.next_line(edit lines)
}

// Idle stations keep their connections, so an operator can't get in until one hangs up.
fn check_lockout() {
  server = start([], "16M")
  var stations = List<net.Conn>()
  for count in 1..=32 {
    station = connect()
    expect_reply(station, "add r/a 1", "ok {count}")
    stations.push(station)
  }

  operator = connect()
  expect_reply(operator, "drop r/a", "error full")
  check(is_closed(operator), "a connection that was turned away stayed open")

  _ = stations.pop()
  _ = tasks.sleep(1s)
  expect_reply(connect(), "drop r/a", "dropped 32")
  stop(server)
}

fn main() {
  check_address_in_use()
  check_lockout()
}
