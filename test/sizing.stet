// Checks that a server has room for its stations, if it has the memory that README.md gives.
import random
import ./harness { add_line, connect, expect_reply, noise, start, stop_server }

const readme: Str = embed "../README.md"

// The limit in the row of README.md's table that's for so many stations.
fn limit_for(stations: Int) -> Text {
  row = readme.lines()
      .first_where(line => line.starts_with("| {stations.with_commas()} | `STET_MEMORY="))
    else panic("README.md has no limit for {stations} stations")
  row.split('`').get(1)?.strip_prefix("STET_MEMORY=") else panic("not a limit: {row}")
}

fn check_random_readings() {
  server = start([], limit_for(1000))
  client = connect()
  var rng = random.new(1)
  for round in 1..=100 {
    for station in 0..1000 {
      expect_reply(client, add_line("r/s{station}", noise(edit rng, 25)), "ok {25 * round}")
    }
  }

  expect_reply(client, "rank r 65535", "rank 2500000 within 20000 total 2500000")
  stop_server(server)
}

fn main() { check_random_readings() }
