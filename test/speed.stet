// Checks how long the built server takes to merge a region.
import random
import ./harness { add_line, ask, check, connect, expect_reply, noise, with_server }

// The most stations that a server takes, with a few readings each.
fn check_many_small_stations() {
  client = connect()
  var rng = random.new(4)
  for station in 0..10_000 {
    expect_reply(client, add_line("coast/s{station}", noise(edit rng, 10)), "ok 10")
  }

  asked_at = Clock.monotonic()
  check(ask(client, "quantile coast 0.5").ends_with(" total 100000"), "readings were lost")
  took = Clock.monotonic() - asked_at
  check(took < 10s, "a region's query took {took}")
}

// However its readings are spread over stations and values, merging a region is no more work than
// adding them was. The factor and the extra second allow for a busy machine.
fn check_merge_time(bits: Int, edit rng: random.Rng) {
  client = connect()
  for stations in [3, 100, 3000] {
    spread_bits = bits - rng.below(bits / 2)
    began_at = Clock.monotonic()
    for line in 0..3000 {
      count = 1 + rng.below(20)
      readings = noise(edit rng, count, spread_bits)
      reply = ask(client, add_line("r{stations}/s{line % stations}", readings))
      check(reply.starts_with("ok "), "an add failed")
    }

    asked_at = Clock.monotonic()
    check(ask(client, "rank r{stations} 1").starts_with("rank "), "a query failed")
    adding = asked_at - began_at
    merging = Clock.monotonic() - asked_at
    check(merging < adding * 3 + 1s, "{stations} stations: {adding} to add, {merging} to merge")
  }
}

fn main() {
  var rng = random.new(5)
  for (bits, k) in [(10, 100_000), (16, 1000), (24, 10_000), (32, 30), (32, 100_000)] {
    with_server(["--bits", "{bits}", "-k", "{k}"], "1G", () => check_merge_time(bits, edit rng))
  }

  with_server(["-k", "100000"], "1G", check_many_small_stations)
}
