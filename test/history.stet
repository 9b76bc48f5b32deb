// Checks that a long history leaves the folder small and the start quick, and that it's refused
// once it's damaged.
import io
import random
import ./harness { check, connect, expect_no_start, expect_reply, kill, noise, start, stop }

fn folder_bytes(folder: Path) -> Int { io.list(folder).sum(entry => entry.stat.size) }

fn main() {
  var rng = random.new(3)
  lines = List.filled_by(250, _ => noise(edit rng, 2000).map(reading => " {reading}").join(""))
  killed = start(["--data", "long"])
  client = connect()
  for round in 0..250 {
    for station in 0..30 {
      expect_reply(
        client,
        "add coast/s{station}{lines[(round + station) % 250]}",
        "ok {2000 * (round + 1)}",
      )
    }

    check(folder_bytes("long") <= 20_000_000, "30 stations took over 20 MB")
  }

  kill(killed)
  began_at = Clock.monotonic()
  server = start(["--data", "long"])
  check(Clock.monotonic() - began_at < 5s, "starting took over five seconds")
  expect_reply(connect(), "rank coast 65535", "rank 15000000 within 120000 total 15000000")
  stop(server)

  names = io.list_names("long")
  garbage = names.map(name => List.filled_by(io.read("long/{name}").size, _ => u8(rng.below(256))))
  for at, name in names { io.save("long/{name}", garbage[at]) }
  expect_no_start(["--data", "long"], "1G", "damaged")
  check(io.list_names("long") == names, "a failed start made or removed a file")
  check(names.map(name => io.read("long/{name}")) == garbage, "a failed start changed a file")
}
