// Checks that the built server's queries get no later request refused, when memory is short.
import random
import ./harness { add_line, add_until_full, ask, check, connect, expect_reply, noise, start, stop }

fn check_adds_after_query() {
  server = start(["-k", "100000"], "32M")
  client = connect()
  var rng = random.new(1)
  for station in ["r/a", "r/b"] {
    for line in 1..=75 {
      expect_reply(client, add_line(station, noise(edit rng, 1000)), "ok {1000 * line}")
    }
  }

  for round in 0..5 {
    reply = ask(client, "quantile r 0.5")
    check(reply.ends_with(" within 8 total 150000"), "a quantile got {reply}")
    for line in 1..=20 { expect_reply(client, "add q/a 5", "ok {20 * round + line}") }
  }

  stop(server)
}

fn check_queries_when_full() {
  server = start(["-k", "100000"], "16M")
  client = connect()
  _ = add_until_full(client, seed: 2, readings_each: 1000, bits: 16, at => "coast/s{at}")
  for _ in 0..5 {
    for query in ["quantile coast 0.5", "digest coast/s0", "digest coast", "stations"] {
      reply = ask(client, query)
      check(not reply.starts_with("error"), "{query} got {reply}")
    }
  }

  stop(server)
}

fn main() {
  check_adds_after_query()
  check_queries_when_full()
}
