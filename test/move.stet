// Checks the built server's moves at its limits of size and memory, and through kills.
import random
import ./harness {
  add_line, add_until_full, ask, connect, expect_reply, expect_soon, kill, noise, start, stop,
}

fn check_most_stations() {
  killed = start(["--data", "most"])
  client = connect()
  for station in 0..10_000 { expect_reply(client, "add r/s{station} 1", "ok 1") }
  expect_reply(client, "move r/s0 r/new", "moved 1 total 1")
  expect_reply(client, "add r/extra 1", "error full")
  expect_reply(client, "move r/s1 r/s2", "moved 1 total 2")
  expect_reply(client, "add r/extra 1", "ok 1")
  listed = ask(client, "stations")
  kill(killed)

  server = start(["--data", "most"])
  expect_reply(connect(), "stations", listed)
  stop(server)
}

// A vacated name has none of the 10,000 places, so it needs one to come back, and its drop frees
// none.
fn check_vacated_name_has_no_place() {
  server = start([])
  client = connect()
  expect_reply(client, "add r/old #1 1", "ok 1")
  expect_reply(client, "move r/old r/s0", "moved 1 total 1")
  for station in 1..10_000 { expect_reply(client, "add r/s{station} 1", "ok 1") }
  expect_reply(client, "add r/new 70000", "error out-of-range")
  expect_reply(client, "add r/old #1 1", "seen next 2 total 0")
  expect_reply(client, "add r/old #2 1", "error full")
  expect_reply(client, "drop r/old", "dropped 0")
  expect_reply(client, "add r/old #1 1", "error full")
  expect_reply(client, "drop r/s0", "dropped 1")
  expect_reply(client, "add r/old #1 1", "ok 1")
  stop(server)
}

// With so large a k nothing is compressed, so a merge copies the whole of a digest. The largest
// that the server takes is merged into one with a single reading.
fn check_largest_merge() {
  arguments: List<Text> = ["--data", "largest", "--bits", "32", "-k", "100000"]
  killed = start(arguments, "64M")
  client = connect()
  expect_reply(client, "add r/small 1", "ok 1")
  expect_reply(client, "add r/other 1", "ok 1")

  var rng = random.new(1)
  expect_reply(client, add_line("r/ballast", noise(edit rng, 1000, bits: 32)), "ok 1000")
  total = 500 * add_until_full(client, seed: 2, readings_each: 500, bits: 32, _ => "r/large")

  expect_reply(client, "move r/large r/small", "error full")
  expect_reply(client, "drop r/ballast", "dropped 1000")
  expect_soon(client, "move r/large r/small", "moved {total} total {total + 1}")

  listed = "stations 2 r/other:1 r/small:{total + 1}"
  expect_reply(client, "stations", listed)
  kill(killed)

  server = start(arguments, "64M")
  expect_reply(connect(), "stations", listed)
  stop(server)
}

fn main() {
  check_most_stations()
  check_vacated_name_has_no_place()
  check_largest_merge()
}
