// Checks the built server's data folder with real files, kills and memory limits.
import net
import random
import streams
import tasks
import ./harness {
  add_line, add_until_full, ask, check, connect, expect_no_start, expect_reply, expect_stations,
  kill, noise, start, stop,
}

// Fills a server's memory, and returns how many stations it took.
fn fill_with_numbered_lines(bits: Int) -> Int {
  client = connect()
  added = add_until_full(client, seed: 1, readings_each: 1000, bits, at => "coast/s{at} #1")
  expect_reply(client, "add coast/s0 #1 5", "seen next 2 total 1000")
  added
}

fn check_full_server(bits: Int, k: Int) {
  arguments: List<Text> = ["--data", "full-{bits}-{k}", "--bits", "{bits}", "-k", "{k}"]
  filled = start(arguments, "64M")
  added = fill_with_numbered_lines(bits)
  kill(filled)
  expect_no_start(arguments, "32M", "too large")

  server = start(arguments, "64M")
  client = connect()
  expect_stations(client, List.filled_by(added, at => "coast/s{at}"), 1000)
  check(ask(client, "quantile coast 0.5").ends_with(" total {added}000"), "no room to merge")
  expect_reply(client, "drop coast/s0", "dropped 1000")
  stop(server)
}

fn add_to_both(a: net.Conn, b: net.Conn, station: Str, edit rng: random.Rng) {
  for _ in 0..2 {
    line = add_line(station, noise(edit rng, 2500, bits: 10))
    expect_reply(a, line, ask(b, line))
  }
}

fn check_same_digests(a: net.Conn, b: net.Conn) {
  for target in ["r/a", "r/b", "r/c", "r"] {
    expect_reply(a, "digest {target}", ask(b, "digest {target}"))
  }
}

// With `has_checkpoint`, the digests come back from a checkpoint, and not from their requests.
fn check_same_as_unstopped(has_checkpoint: Bool) {
  shape: List<Text> = ["--bits", "10", "-k", "20"]
  arguments = shape + ["--data", "same-{has_checkpoint}"]
  unstopped = start(shape, slot: 1)
  killed = start(arguments)
  before = connect()
  model = connect(slot: 1)

  var rng = random.new(2)
  for station in ["r/c", "r/a", "r/b"] { add_to_both(before, model, station, edit rng) }
  expect_reply(before, "drop r/c", ask(model, "drop r/c"))
  add_to_both(before, model, "r/c", edit rng)
  if has_checkpoint {
    filler = add_line("other/s", noise(edit rng, 3000, bits: 10))
    for _ in 0..300 { _ = ask(before, filler) }
  }

  kill(killed)
  server = start(arguments)
  after = connect()
  check_same_digests(after, model)
  for station in ["r/a", "r/b", "r/c"] { add_to_both(after, model, station, edit rng) }
  check_same_digests(after, model)
  stop(server)
  stop(unstopped)
}

const lines_per_client = 2000

// Sends every line that has no reply yet, and reads replies until line `last`'s, or until the
// connection ends. It calls `then` if it got that far.
fn resend(station: Int, edit answered: Int, last: Int, then: fn()) {
  var lines = ""
  for at in answered..lines_per_client {
    lines.add("{add_line("coast/s{station} #{at + 1}", List.filled_by(10, i => at + i))}\n")
  }

  client = connect() catch _ { return }
  client.add(lines) catch _ { return }
  var replies = streams.LineReader.new(100)
  while answered < last and (client.next_line(edit replies) catch _ { false }) {
    answered += 1
    reply = replies.line().utf8_lossy()
    check(
      reply == "ok {10 * answered}" or reply.starts_with("seen "),
      "line {answered} got {reply}",
    )
  }

  if answered == last { then() }
}

fn check_resending() {
  var answered = List.filled(8, 0)
  for round in 1..=10 {
    server = start(["--data", "resent"])
    tasks.each(edit answered, (station, count) => if station == 0 {
      resend(station, edit count, 100 * round, () => kill(server))
    } else {
      resend(station, edit count, lines_per_client, () => {})
    })
  }

  server = start(["--data", "resent"])
  tasks.each(
    edit answered,
    (station, count) => resend(station, edit count, lines_per_client, () => {}),
  )
  expect_stations(connect(), List.filled_by(8, at => "coast/s{at}"), 20_000)
  stop(server)
}

fn main() {
  for has_checkpoint in [false, true] { check_same_as_unstopped(has_checkpoint) }
  check_resending()
  for (bits, k) in [(16, 1000), (8, 1000), (32, 100_000)] { check_full_server(bits, k) }
}
