// Checks that the names that moves have vacated don't stop the built server's adds, or its next
// start.
import net
import random
import tasks
import ./harness {
  add_until_full, ask, check, connect, expect_reply, expect_soon, expect_unless_full, kill, start,
  stop,
}

// Vacates names until a request is refused, and returns them. Their readings go to r/all.
fn vacate_until_full(client: net.Conn, prefix: Str) -> List<Text> {
  var names = List<Text>()
  loop {
    name = "{prefix}{names.size}"
    is_vacated = expect_unless_full(client, "add {name} #1 1", "ok 1")
      and expect_unless_full(client, "move {name} r/all", "moved 1 total {names.size + 1}")
    if not is_vacated { return names }
    names.push(name)
  }
}

fn check_smallest_limit() {
  server = start([], "16M")
  client = connect()
  names = vacate_until_full(client, "r/s")

  // These are all the stations. Listing them first would let the data grow a little more.
  expect_reply(client, "drop r/all", "dropped {names.size}")
  _ = ask(client, "drop r/s{names.size}")
  expect_soon(client, "add r/a 1", "ok 1")
  expect_reply(client, "stations", "stations 1 r/a:1")
  for name in names { expect_reply(client, "drop {name}", "dropped 0") }
  expect_soon(client, "move r/a r/b", "moved 1 total 1")
  stop(server)
}

fn check_restart_when_full_of_names() {
  arguments: List<Text> = ["--data", "vacated", "--bits", "8"]
  killed = start(arguments, "16M")
  moved = vacate_until_full(connect(), "r/s").size
  check(moved > 10_000, "only {moved} moves were made")
  kill(killed)

  // The last name is still a station, so it was a move that was refused, and not an add.
  server = start(arguments, "16M")
  client = connect()
  expect_reply(client, "stations", "stations 2 r/all:{moved} r/s{moved}:1")
  for station in [0, moved - 1] {
    expect_reply(client, "add r/s{station} #1 1", "seen next 2 total 0")
  }

  expect_reply(client, "add r/all 1", "ok {moved + 1}")
  stop(server)
}

// Adds stations until the server is full, drops them all, and returns how many there were.
fn fill_and_drop(client: net.Conn, readings_each: Size, bits: Int) -> Int {
  added = add_until_full(client, seed: 1, readings_each, bits, at => "f/s{at}")
  for station in 0..added {
    expect_reply(client, "drop f/s{station}", "dropped {readings_each}")
  }

  added
}

// Whatever the limit and the names, and whatever else has come and gone, names alone leave room for
// adds. And once they're dropped, the server holds about as much as it did at first.
fn check_drawn_limit(seed: Int, slot: Int) {
  var rng = random.new(seed)
  memory = "{(16 << 10) + rng.below(6 << 10)}K"
  part = "r".repeat([1, 1, 20, 58][rng.below(4)])
  bits = [12, 16, 32][rng.below(3)]
  trial = "{memory}, {bits} bits and names like {part}/{part}0"

  server = start(["--bits", "{bits}"], memory, slot)
  client = connect(slot)
  at_first = fill_and_drop(client, 20, bits)
  _ = tasks.sleep(2s)
  names = vacate_until_full(client, "{part}/{part}")
  check(names.size > 10_000, "{trial}: only {names.size} moves were made")
  _ = fill_and_drop(client, 1, bits: 0)
  for name in ["r/all", "{part}/{part}{names.size}"] { _ = ask(client, "drop {name}") }
  expect_soon(client, "add r/a 1", "ok 1")

  for name in names { expect_reply(client, "drop {name}", "dropped 0") }
  expect_soon(client, "move r/a r/b", "moved 1 total 1")
  _ = tasks.sleep(3s)
  at_last = fill_and_drop(client, 20, bits)
  check(at_last >= at_first * 9 / 10, "{trial}: it took {at_first} stations, and then {at_last}")
  stop(server)
}

// Older servers let so many names into a folder under 16 MB that their table had just doubled.
fn check_folder_of_names() {
  maker = start(["--data", "names"])
  client = connect()
  for name in 0..32_769 {
    expect_reply(client, "add r/s{name} #1 1", "ok 1")
    expect_reply(client, "move r/s{name} r/all", "moved 1 total {name + 1}")
  }

  expect_reply(client, "drop r/all", "dropped 32769")
  stop(maker)
  server = start(["--data", "names"], "16M")
  expect_soon(connect(), "add r/a 1", "ok 1")
  stop(server)
}

// They mostly wait, so they run side by side.
fn main() {
  _ = tasks.map_index(5, worker => if worker == 0 {
    check_smallest_limit()
    check_restart_when_full_of_names()
    check_folder_of_names()
  } else {
    for seed in [2 * worker - 2, 2 * worker - 1] { check_drawn_limit(seed, slot: worker) }
  })
}
