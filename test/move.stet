// Checks the built server's moves at its limits of size and memory, and through kills.
import random
import ./harness { add_line, ask, check, connect, expect_reply, kill, noise, start, stop_server }

fn check_most_stations() {
  killed = start(["--data", "most"])
  client = connect()
  for station in 0..10_000 { expect_reply(client, "add r/s{station} 1", "ok 1") }
  expect_reply(client, "move r/s0 r/new", "moved 1 total 1")
  expect_reply(client, "add r/extra 1", "error full")
  expect_reply(client, "move r/s1 r/s2", "moved 1 total 2")
  expect_reply(client, "add r/extra 1", "ok 1")
  listed = ask(client, "stations")
  kill(killed)

  server = start(["--data", "most"])
  expect_reply(connect(), "stations", listed)
  stop_server(server)
}

// A vacated name has none of the 10,000 places, so it needs one to come back, and its drop frees
// none.
fn check_vacated_name_has_no_place() {
  server = start([])
  client = connect()
  expect_reply(client, "add r/old #1 1", "ok 1")
  expect_reply(client, "move r/old r/s0", "moved 1 total 1")
  for station in 1..10_000 { expect_reply(client, "add r/s{station} 1", "ok 1") }
  expect_reply(client, "add r/new 70000", "error out-of-range")
  expect_reply(client, "add r/old #1 1", "seen next 2 total 0")
  expect_reply(client, "add r/old #2 1", "error full")
  expect_reply(client, "drop r/old", "dropped 0")
  expect_reply(client, "add r/old #1 1", "error full")
  expect_reply(client, "drop r/s0", "dropped 1")
  expect_reply(client, "add r/old #1 1", "ok 1")
  stop_server(server)
}

// With so large a k nothing is compressed, so a merge copies the whole of a digest. The largest
// that the server takes is merged into one with a single reading.
fn check_largest_merge() {
  arguments: List<Text> = ["--data", "largest", "--bits", "32", "-k", "100000"]
  killed = start(arguments, "64M")
  client = connect()
  expect_reply(client, "add r/small 1", "ok 1")
  expect_reply(client, "add r/other 1", "ok 1")

  var rng = random.new(1), total = 0
  _ = ask(client, add_line("r/ballast", noise(edit rng, 1000, bits: 32)))
  while ask(client, add_line("r/large", noise(edit rng, 500, bits: 32))) != "error full" {
    total += 500
  }

  expect_reply(client, "move r/large r/small", "error full")
  expect_reply(client, "drop r/ballast", "dropped 1000")
  dropped_at = Clock.monotonic()
  while ask(client, "move r/large r/small") == "error full" {
    check(Clock.monotonic() - dropped_at < 5s, "the drop left no room for a move")
  }

  listed = "stations 2 r/other:1 r/small:{total + 1}"
  expect_reply(client, "stations", listed)
  kill(killed)

  server = start(arguments, "64M")
  expect_reply(connect(), "stations", listed)
  stop_server(server)
}

// Each move leaves a number behind. Those mustn't stop adds, or keep the server from starting.
fn check_most_vacated_names() {
  arguments: List<Text> = ["--data", "vacated", "--bits", "8"]
  killed = start(arguments, "16M")
  client = connect()
  var moved = 0
  loop {
    expect_reply(client, "add r/s{moved} #1 1", "ok 1")
    reply = ask(client, "move r/s{moved} r/all")
    if reply == "error full" { break }
    moved += 1
    check(reply == "moved 1 total {moved}", "a move got {reply}")
  }

  check(moved > 10_000, "only {moved} moves were made")
  kill(killed)

  server = start(arguments, "16M")
  after = connect()
  expect_reply(after, "stations", "stations 2 r/all:{moved} r/s{moved}:1")
  for station in [0, moved - 1] {
    expect_reply(after, "add r/s{station} #1 1", "seen next 2 total 0")
  }

  expect_reply(after, "add r/all 1", "ok {moved + 1}")
  stop_server(server)
}

fn main() {
  check_most_stations()
  check_vacated_name_has_no_place()
  check_largest_merge()
  check_most_vacated_names()
}
