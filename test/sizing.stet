// Checks that a server has room for its stations, if it has the memory that README.md gives.
import net
import random
import ./harness { add_line, ask, check, connect, expect_reply, noise, start, stop }

const readme: Str = embed "../README.md"

// The limit in the row of README.md's table that's for so many stations.
fn limit_for(stations: Int) -> Text {
  row = readme.lines()
      .first_where(line => line.starts_with("| {stations.with_commas()} | `STET_MEMORY="))
    else panic("README.md has no limit for {stations} stations")
  row.split('`').get(1)?.strip_prefix("STET_MEMORY=") else panic("not a limit: {row}")
}

fn check_random_readings() {
  server = start([], limit_for(1000))
  client = connect()
  var rng = random.new(1)
  for round in 1..=100 {
    for station in 0..1000 {
      expect_reply(client, add_line("r/s{station}", noise(edit rng, 25)), "ok {25 * round}")
    }
  }

  expect_reply(client, "rank r 65535", "rank 2500000 within 20000 total 2500000")
  stop(server)
}

// Under k bottom groups of nodes survive compression. So a tree is largest when each of them is a
// pair of leaves, and their paths part as near the root as they can. It takes a move to make that.
fn add_largest_digest(client: net.Conn, station: Str, edit rng: random.Rng) {
  evens = List.filled_by(999, at => 64 * (at * 1024 / 999) + 2 * rng.below(32))
  expect_reply(client, add_line(station, evens), "ok 999")
  expect_reply(client, add_line("r/odds", evens.map(even => even + 1)), "ok 999")
  expect_reply(client, "move r/odds {station}", "moved 999 total 1998")
}

// Whatever their readings, the stations fit, and then have room for queries and a restart.
fn check_any_readings(stations: Int, is_largest: Bool) {
  arguments: List<Text> = ["--data", "{stations}-{is_largest}"]
  filled = start(arguments, limit_for(stations))

  // Each of the first hundred has its own connection.
  clients = List.filled_by(min(stations, 100), _ => connect())
  var rng = random.new(stations)
  for station in 0..stations {
    client = clients[station % clients.size]
    if is_largest {
      add_largest_digest(client, "r/s{station}", edit rng)
    } else {
      count = 1 + rng.below(1500)
      expect_reply(client, add_line("r/s{station}", noise(edit rng, count)), "ok {count}")
    }
  }

  listed = ask(clients[0], "digest r")
  check(listed.starts_with("digest total "), "{stations} stations left no room for a query")
  stop(filled)

  server = start(arguments, limit_for(stations))
  expect_reply(connect(), "digest r", listed)
  expect_reply(connect(), "add r/new 1", "ok 1")
  stop(server)
}

fn main() {
  for stations in [100, 1000] {
    for is_largest in [true, false] { check_any_readings(stations, is_largest) }
  }

  check_random_readings()
}
